// The kinds of ant. `size` is measured against a worker, and `speed` is in units a second on an
// errand indoors. She takes `ticks_per_drop` to digest a drop, and is left alone for `ticks_apart`
// after a meeting.
import shading { sqrt }
import ../rules/memory { forager_capacity }

pub table Caste | label: Str | capacity: Size | size: F32 | speed: F32 | ticks_per_drop: Int
    | ticks_apart: Int {
  larva   | "Larva"      | 16               | 1.3 | 0  | 240 | 150
  worker  | "Worker"     | 12               | 1.0 | 36 | 720 | 8
  porter  | "Porter"     | 36               | 1.2 | 46 | 720 | 8
  forager | "Forager"    | forager_capacity | 1.8 | 60 | 720 | 8
  jar     | "Living jar" | 800              | 1.7 | 0  | 720 | 0
  queen   | "Queen"      | 300              | 4.2 | 0  | 20  | 30
}

// A worker's mouth is this far from her middle, and a larger ant's is in proportion.
pub const worker_reach: F32 = 4.4

pub fn Caste.can_walk(self) -> Bool { @speed > 0 }

// Syrup's area on the screen is in proportion to its drops.
fn syrup_radius_squared(drops: Int) -> F32 { F32(drops) * 0.7 }

pub fn syrup_radius(drops: Int) -> F32 { sqrt(syrup_radius_squared(drops)) }

// An empty belly is still there, and a jar's has been stretched too far to shrink much.
pub fn Caste.belly_radius(self, load: Int) -> F32 {
  max(sqrt(syrup_radius_squared(load) + @size * @size * 1.9), if self == :jar { 12 } else { 0 })
}

// How far the center of her belly is behind her middle. A larva is all belly.
pub fn Caste.belly_offset(self, load: Int) -> F32 {
  if self == :larva { 0 } else { @size * 1.6 + @belly_radius(load) * 1.1 }
}

// How far her mouth is from her middle.
pub fn Caste.reach(self) -> F32 { @size * worker_reach }
