// A colony and the person who's watching it. The page passes on their wishes, and the time.
import shading { Vec2 }
import extra/gestures { Motion }
import ../colony/colony { Colony }
import ../colony/land
import ../colony/nest
import ../colony/time { ticks_per_second }
import ../rules/drops { Dye }
import ./keeper
import ./viewpoint { Viewpoint }

pub type Wish =
  | move(Motion)
  | zoom(F64)
  | tap(x: F64, y: F64)
  | choose(Dye)
  | refill(Bool)
  | add_crowd

// `unspent` is the part of a tick that has gone by since the last one.
pub type Session {
  pub readonly colony: Colony,
  pub viewpoint: Viewpoint,
  pub readonly unspent: F64 = 0,
  pub readonly dye: Dye = :gold,
  pub readonly is_refilling: Bool = true,
}

pub fn Session.new(viewpoint: Viewpoint) -> Session { Session { colony: Colony(1), viewpoint } }

pub fn Session.grant(edit self, wish: Wish) {
  match wish {
    :move(motion) => @viewpoint.move(motion)
    :zoom(scale) => @viewpoint.zoom_by(scale)
    :tap(x, y) => @touch(@viewpoint.place_under(x, y))
    :choose(dye) => @dye = dye
    :refill(is_on) => @is_refilling = is_on
    :add_crowd => if @colony.sealed_chambers().first() is some(id) { @colony.open(id) }
  }
}

fn Session.touch(edit self, at: Vec2) {
  if at.y < land.surface {
    @colony.drip(at, @dye)
  } else if @colony.sealed_chambers().first_where(id => nest.chambers[id].has(at)) is some(id) {
    @colony.open(id)
  }
}

pub fn Session.advance(edit self, seconds: F64) {
  @unspent += seconds * ticks_per_second
  while @unspent >= 1 {
    if @is_refilling { keeper.top_up(edit @colony) }
    @colony.step()
    @unspent -= 1
  }
}
