// The color of a mixture of dyes. Real dyes would blend to mud, so each pair blends through a clear
// color of its own, and equal parts of all three look like pearl.
import shading { Rgb, Vec2, Vec3, rgb, sin, smoothstep, vec3 }
import ../rules/drops { Drops, Dye }

const rose = rgb(1, 0.035, 0.17)
const gold = rgb(1, 0.58, 0.02)
const blue = rgb(0.015, 0.36, 1)
const orange = rgb(1, 0.19, 0.02)
const green = rgb(0.05, 0.8, 0.16)
const violet = rgb(0.42, 0.07, 1)
const pearl = rgb(0.8, 0.7, 0.72)

pub table dye_color(dye: Dye) -> Rgb {
  :rose => rose
  :gold => gold
  :blue => blue
}

// Each dye's share of a mixture, from 0.0 to 1.0.
pub fn shares_of(drops: Drops) -> Vec3 {
  vec3(F32(drops.rose), F32(drops.gold), F32(drops.blue)) / F32(max(drops.total(), 1))
}

pub fn blend(shares: Vec3) -> Rgb {
  common = min(shares.x, min(shares.y, shares.z))
  rest = shares - common
  hue = if shares.z == common {
    between(rose, orange, gold, rest.x, rest.y)
  } else if shares.x == common {
    between(gold, green, blue, rest.y, rest.z)
  } else {
    between(blue, violet, rose, rest.z, rest.x)
  }

  hue.mix(pearl, (common * 3 / (shares.x + shares.y + shares.z + 0.0001)).powi(3))
}

fn between(first: Rgb, middle: Rgb, second: Rgb, of_first: F32, of_second: F32) -> Rgb {
  along = of_second / (of_first + of_second + 0.0001)
  first.mix(middle, smoothstep(0, 0.5, along)).mix(second, smoothstep(0.5, 1, along))
}

// The same blend with slow swirls in it, where one dye or another is stronger.
pub fn marbled(shares: Vec3, at: Vec2, time: F32) -> Rgb {
  swirl = at.x * 1.6
    + at.y
    + sin(at.y * 2.6 + time * 0.7) * 0.9
    + sin(at.x * 3.1 - time * 0.4) * 0.7
    + time * 0.5
  blend(shares * (vec3(sin(swirl), sin(swirl + 2.1), sin(swirl + 4.2)) * 0.3 + 1))
}

fn looks_like(drops: Drops, color: Rgb) -> Bool {
  off = blend(shares_of(drops)) - color
  off.r.abs() + off.g.abs() + off.b.abs() < 0.01
}

expect looks_like(Drops { rose: 5 }, rose)
expect looks_like(Drops { gold: 5 }, gold)
expect looks_like(Drops { blue: 5 }, blue)
expect looks_like(Drops { rose: 4, gold: 4 }, orange)
expect looks_like(Drops { gold: 4, blue: 4 }, green)
expect looks_like(Drops { rose: 4, blue: 4 }, violet)
expect looks_like(Drops { rose: 3, gold: 3, blue: 3 }, pearl)
