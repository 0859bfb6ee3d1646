// The random draws that several parts of the colony make.
import math { tau }
import random { Rng }
import shading { Vec2, direction }

// The number by which the ledger picks a drop from a mixture. It's far more than any vessel holds,
// so the drops are almost exactly as likely as each other.
pub fn luck(edit rng: Rng) -> Size { rng.below(1_000_000) }

pub fn any_direction(edit rng: Rng) -> Vec2 { direction(F32(rng.float()) * tau) }
