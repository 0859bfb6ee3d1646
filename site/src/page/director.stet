// Moves the camera for the viewer: in after an ant, and back out to where it was when they let her
// go.
import shading { Vec2, exp }
import extra/gestures { Motion }
import ./viewpoint { Viewpoint }

// style.css leaves room for an ant at this scale, by --clear-of-ant.
const close_up_pixels_per_unit: F32 = 4.5

type Shot = still | closing_in | tracking | pulling_back

// `before` is the view that the viewer had before the camera went in.
pub type Director { shot: Shot = :still, before: Viewpoint? = none }

pub fn Director.new() -> Director { Director {} }

pub fn Director.close_in(edit self, viewpoint: Viewpoint) {
  if @shot == :still { @before = viewpoint }
  @shot = :closing_in
}

pub fn Director.pull_back(edit self) {
  if @shot != :still { @shot = :pulling_back }
}

// If the viewer zooms, the camera stays on the ant. If they drag, or go all the way out, it's
// theirs. `viewpoint` is where the motion has left it.
pub fn Director.yield_to(edit self, motion: Motion, viewpoint: Viewpoint) {
  is_zoom = motion.scale != 1 and viewpoint.can_zoom_out()
  @shot = if is_zoom and @shot is :closing_in | :tracking { :tracking } else { :still }
}

pub fn Director.aim(edit self, edit viewpoint: Viewpoint, subject: Vec2?, seconds: F64) {
  (share, scale) = (1 - exp(F32(seconds) * -4), viewpoint.pixels_per_unit())
  match (@shot, subject, @before) {
    (:closing_in, some(at), _) => viewpoint.glide(at, max(scale, close_up_pixels_per_unit), share)
    (:tracking, some(at), _) => viewpoint.glide(at, scale, share)
    (:pulling_back, _, some(before)) => {
      if viewpoint.return_to(before, share) { @shot = :still }
    }
    else => {}
  }
}
