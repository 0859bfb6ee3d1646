import random
import ../colony/caste { Caste }
import ../page/session { Session }
import ../page/session_helpers { session_with, watch }

// How much of a place her shader covers, if a pixel is this many of her own units across.
fn cover_at(session: Session, id: Size, place: Vec2, pixel: F32) -> F32 {
  (ant, between) = (session.colony.ants[id], F32(session.unspent))
  figure = Figure.of(ant, session.colony.ledger.vessels[ant.belly], between)
  lens = Lens { camera: session.viewpoint.camera(), pixel: pixel * figure.size, time: 0, between }
  figure.color_at(place, lens).a
}

// The frame is early in a tick, so an ant who's running is drawn well short of where she is.
test "wherever an ant's body is drawn, a tap follows her or an ant who overlaps her there" {
  set_time_limit(2m)
  var session = session_with([:refill(false), :tap(500, 100)])
  watch(edit session, 5.003)
  colony = copy session.colony

  (caste, is_outside) = each(Caste.all.map(caste => (caste, false)) + [(Caste.forager, true)])
  ids = List.filled_by(colony.ants.size, id => Size(id)).filter(id => {
    colony.ants[id].caste == caste and (colony.ants[id].body.chamber is none) == is_outside
  })

  var rng = random.new(1), taps = 0
  while taps < 300 {
    id = rng.choice(ids) else panic("there's no such ant")
    (across, down) = rng.float32_pair()
    place = colony.ants[id].body.at + (vec2(across, down) - 0.5) * 100

    // Her legs and her antennae are fainter than this.
    if cover_at(session, id, place, 0.1) < 0.85 { continue }
    session.grant(:let_go)
    session.viewpoint.glide(place, 9, 1)
    session.grant(:tap(800, 500))
    followed = session.followed_ant else panic("the tap missed a {caste.name}")
    expect followed == id or cover_at(session, followed, place, 5) > 0
    taps += 1
  }

  expect session.colony.meadow.drips == colony.meadow.drips
}
