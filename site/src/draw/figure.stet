// An ant as she's drawn: a glassy body, and a belly that shows what's in it.
import gpu
import graphics { RenderPass }
import math { pi }
import shading {
  Quad, Rgb, Rgba, Vec2, Vec3, mix, rgb, saturate, sign, sin, smoothstep, sqrt, transparent, vec2,
  white,
}
import ../colony/ant { Ant }
import ../colony/caste { syrup_radius, worker_reach }
import ../rules/ledger { Vessel }
import ./grub
import ./lens { Lens, distance_to_segment, paint }
import ./syrup

const chitin = rgb(0.34, 0.19, 0.085)
const slack_skin = rgb(0.7, 0.6, 0.48)

// The body is measured in its own units, in which x runs forward from the middle of the thorax and
// a worker is about 12 long. `size` is one of those in the world's units, and `radius` is the
// belly's. `filled` is the share of the belly's width that has syrup in it.
pub data Figure {
  at: Vec2,
  facing: Vec2,
  size: F32,
  radius: F32,
  belly_x: F32,
  filled: F32,
  shares: Vec3,
  stride: F32,
  quirk: F32,
  is_meeting: Bool,
  is_larva: Bool,
  is_jar: Bool,
}

pub fn Figure.of(ant: Ant, belly: Vessel, between: F32) -> Figure {
  radius = ant.caste.belly_radius(belly.load())
  Figure {
    at: ant.seen_at(between),
    facing: ant.body.facing,
    size: ant.caste.size,
    radius: radius / ant.caste.size,
    belly_x: -ant.caste.belly_offset(belly.load()) / ant.caste.size,
    filled: syrup_radius(belly.load()) / radius,
    shares: syrup.shares_of(belly.drops),
    stride: ant.body.walked * 1.1 / ant.caste.size,
    quirk: F32(ant.belly % 97),
    is_meeting: ant.is_meeting,
    is_larva: ant.caste == :larva,
    is_jar: ant.caste == :jar,
  }
}

pub fn Figure.belly_at(self) -> Vec2 { @at + @facing * (@belly_x * @size) }

pub fn Figure.mouth_at(self) -> Vec2 { @at + @facing * (@size * worker_reach) }

// Roughly how far a place is outside her body, leaving out her legs. It's negative inside.
pub fn Figure.distance(self, place: Vec2) -> F32 {
  ahead = @facing * @size
  if @is_larva {
    return distance_to_segment(place, @at - ahead * 2, @at + ahead * 2) - 2.8 * @size
  }

  min(
    (place - @belly_at()).length() - @radius * 1.1 * @size,
    distance_to_segment(place, @belly_at(), @at + ahead * 3.6) - 1.2 * @size,
  )
}

fn Figure.quad(self, lens: Lens) -> Quad {
  (front, back) = (F32(7), min(@belly_x - @radius * 1.1, -5.5))
  Quad {
    center: @at + @facing * ((front + back) / 2 * @size),
    across: @facing * ((front - back) / 2 * @size + lens.pixel),
    down: @facing.perpendicular() * (max(@radius, 4.6) * @size + lens.pixel),
  }
}

pub fn draw(edit pass: RenderPass, figures: gpu.Buffer<Figure>, lens: Lens) {
  pass.draw_quads(
    figures,
    :premultiplied,
    figure => figure.quad(lens),
    (pixel, figure) => lens.dim(figure.color_at(pixel.position_2d(), lens)),
  )
}

fn Figure.color_at(self, place: Vec2, world_lens: Lens) -> Rgba {
  unturn = vec2(@facing.x, -@facing.y)
  at = (place - @at).rotate(unturn) / @size
  lens = Lens { ..world_lens, pixel: world_lens.pixel / @size }
  toward_light = vec2(-0.5, -0.85).rotate(unturn)

  if @is_larva { return grub.color_at(self, at, toward_light, lens) }

  // The syrup lights her from inside, so a hungry ant is pale and dim.
  skin = chitin.mix(syrup.blend(@shares), @filled * 0.1)
  limbs = max(@legs(at, lens), @antennae(at, lens))
  body = with_head_and_thorax(
    paint(transparent, skin * 0.7, limbs * mix(0.8, 0.4, saturate(lens.pixel))),
    at,
    skin,
    toward_light,
    lens,
  )
  @with_belly(body, at, toward_light, lens)
}

// Three legs swing forward while the other three push back.
fn Figure.legs(self, at: Vec2, lens: Lens) -> F32 {
  mirrored = vec2(at.x, at.y.abs())
  var nearest: F32 = 9
  for pair in 0..3 {
    forward = 1 - F32(pair)
    swing = sin(@stride + forward * pi) * sign(at.y)
    knee = vec2(forward * 1.7 + swing * 0.4 + 0.1, 2.3 - forward.abs() * 0.3)
    foot = vec2(forward * 3.7 + swing - 0.5, 4.3 - forward.abs() * 0.9)
    thigh = distance_to_segment(mirrored, vec2(forward * 0.7 + 0.2, 0.4), knee)
    nearest = min(nearest, min(thigh, distance_to_segment(mirrored, knee, foot) + 0.05))
  }

  lens.cover_line(nearest, 0.15)
}

// At a meeting she drums on the other ant's head.
fn Figure.antennae(self, at: Vec2, lens: Lens) -> F32 {
  mirrored = vec2(at.x, at.y.abs())
  feeling = sin(lens.time * (if @is_meeting { 22 } else { 6 }) + @quirk + sign(at.y) * 1.3)
  (base, elbow) = (vec2(3.4, 0.4), vec2(4.2, 1.9))
  tip = vec2(6.4, 1.5 + feeling * 0.8)
  lens.cover_line(
    min(distance_to_segment(mirrored, base, elbow), distance_to_segment(mirrored, elbow, tip)),
    0.11,
  )
}

fn with_head_and_thorax(under: Rgba, at: Vec2, skin: Rgb, toward_light: Vec2, lens: Lens) -> Rgba {
  mirrored = vec2(at.x, at.y.abs())
  head = (at - vec2(2.85, 0)) / vec2(1.25, 1.1 - (at.x - 2.85) * 0.12)
  thorax = (at - vec2(0.25, 0)) / vec2(1.55, 0.68 + at.x * 0.1)
  part = if head.length() < thorax.length() { head } else { thorax }
  waist = distance_to_segment(at, vec2(-1.8, 0), vec2(2, 0)) - 0.3
  jaws = distance_to_segment(mirrored, vec2(3.8, 0.5), vec2(4.5, 0.2)) - 0.16
  outside = min((part.length() - 1) * 0.85, min(waist, jaws))

  gloss = smoothstep(0.5, 0, (part - toward_light * 0.4).length())
  color = skin * (0.45 + saturate(part.length()).powi(3) * 0.6 + gloss * 0.9)
  eye = lens.cover((mirrored - vec2(3.15, 0.72)).length() - 0.3)
  paint(paint(under, color, lens.cover(outside) * 0.88), rgb(0.01, 0.006, 0.006), eye)
}

fn Figure.with_belly(self, under: Rgba, at: Vec2, toward_light: Vec2, lens: Lens) -> Rgba {
  on_belly = (at - vec2(@belly_x, 0)) / (vec2(1.1, 0.93) * @radius)
  out = on_belly.length()
  cover = lens.cover((out - 1) * @radius)
  if cover == 0 { return under }

  // Light that enters on one side gathers on the other, as it does in a drop of water. A belly
  // that's only a few pixels across is lit more evenly, so that its color shows.
  depth = sqrt(saturate(1 - (out / (@filled + 0.001)).powi(2)))
  gathered = smoothstep(0.9, 0, (on_belly + toward_light * 0.35).length())
  closeness = smoothstep(3, 14, @radius / lens.pixel)
  tint = syrup.marbled(@shares, on_belly + @quirk, lens.time)
  inside = tint.mix(tint * tint, (1 - gathered) * 0.5)
    * mix(0.35 + depth * 0.5 + gathered * 0.5, 0.14 + depth * 0.42 + gathered * 0.85, closeness)
  wet = lens.cover((out - @filled) * @radius) * smoothstep(0, 0.2, @filled)

  // An empty jar's skin is pale and cloudy, so that she stands out from the crowd behind her.
  slack = if @is_jar { smoothstep(0.98, 0.7, @filled) } else { 0 }
  behind = paint(under, chitin * 0.1, cover * slack * 0.85)
  glass = paint(
    behind,
    (chitin * 0.9).mix(slack_skin, slack),
    cover * (0.16 + saturate(out).powi(6) * 0.5),
  )
  plated =
    paint(paint(glass, inside, wet * 0.9), chitin * 0.16, @plates(on_belly, lens) * cover * 0.5)
  shine = smoothstep(0.27 - closeness * 0.13, 0.08, (on_belly - toward_light * 0.58).length())
  paint(plated, white, shine * cover * 0.55)
}

// The plates on her back don't stretch, so they become islands as the belly swells.
fn Figure.plates(self, on_belly: Vec2, lens: Lens) -> F32 {
  row = (on_belly.x + on_belly.y * on_belly.y * -0.35) / 0.44
  along = (row - row.round().clamp(-1, 2)) * 0.44 * @radius
  thickness = 0.12 + @radius * 0.035
  half_width = 1.1 + @radius * 0.3
  lens.cover(
    ((vec2(along / thickness, on_belly.y * @radius / half_width)).length() - 1) * thickness
  ) * saturate(thickness * 2 / lens.pixel)
}

// The light that her belly sheds on the walls and on her neighbors.
pub fn draw_glow(edit pass: RenderPass, figures: gpu.Buffer<Figure>, lens: Lens) {
  pass.draw_quads(
    figures,
    :add,
    ant => ant.glow_quad(),
    (pixel, ant) => lens.dim(ant.glow_at(pixel.uv)),
  )
}

fn Figure.glow_quad(self) -> Quad { Quad.square(@belly_at(), 30 + @radius * @size * 3) }

fn Figure.glow_at(self, uv: Vec2) -> Rgba {
  falloff = saturate(1 - (uv - 0.5).length() * 2).powi(2)
  syrup.blend(@shares).with_alpha(falloff * sqrt(@radius * @size) * @filled * @filled * 0.2)
}
