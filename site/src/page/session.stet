// A colony and the person who's watching it. The page passes on their wishes, and the time.
import extra/gestures { Motion }
import ../colony/colony { Colony }
import ../colony/time { ticks_per_second }
import ./viewpoint { Viewpoint }

pub type Wish = move(Motion) | zoom(F64)

// `unspent` is the part of a tick that has gone by since the last one.
pub type Session {
  pub readonly colony: Colony,
  pub viewpoint: Viewpoint,
  pub readonly unspent: F64 = 0,
}

pub fn Session.new(viewpoint: Viewpoint) -> Session { Session { colony: Colony(1), viewpoint } }

pub fn Session.grant(edit self, wish: Wish) {
  match wish {
    :move(motion) => @viewpoint.move(motion)
    :zoom(scale) => @viewpoint.zoom_by(scale)
  }
}

pub fn Session.advance(edit self, seconds: F64) {
  @unspent += seconds * ticks_per_second
  while @unspent >= 1 {
    @colony.step()
    @unspent -= 1
  }
}
