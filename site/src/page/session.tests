import shading { vec2 }
import ../colony/caste { Caste }
import ../colony/census
import ./session_helpers { expect_same_colony, session_with, watch }

fn middle_of(session: Session) -> Vec2 { session.viewpoint.place_under(800, 500) }

fn tap_a_porter(edit session: Session) -> Size {
  id = session.colony.ants.find_where(ant => ant.caste == :porter)
    else panic("there are no porters")
  at = session.colony.ants[id].body.at
  session.grant(:tap(at.x, at.y))
  session.followed_ant else panic("the tap missed")
}

test "the camera closes in on a tapped ant, and goes back when she's let go" {
  var session = session_with([])
  id = tap_a_porter(edit session)
  watch(edit session, 4)
  expect (middle_of(session) - session.colony.ants[id].body.at).length() < 20
  expect session.viewpoint.camera().size.x < 360

  session.grant(:let_go)
  watch(edit session, 4)
  expect session.followed_ant is none
  expect middle_of(session) == vec2(800, 500) and not session.viewpoint.can_zoom_out()
}

test "close up, a tap on the head of the queen or of a forager outside follows her" {
  var session = session_with([])
  caste = each(Caste.queen, :forager)
  id = session.colony.ants.find_where(
    ant => ant.caste == caste and (caste == :queen or ant.body.chamber is none)
  ) else panic("there's no such ant")
  body = session.colony.ants[id].body
  session.viewpoint.glide(body.at + body.facing * caste.size * 2.85, 4.5, 1)
  session.grant(:tap(800, 500))
  expect session.followed_ant == id and session.colony.meadow.drips.is_empty()
}

test "a drag takes the camera back from the ant" {
  var session = session_with([])
  _ = tap_a_porter(edit session)
  watch(edit session, 2)
  session.grant(:move(Motion { x: 800, y: 500, dx: 300, pointer_count: 1 }))
  dragged_to = middle_of(session)
  watch(edit session, 2)
  expect middle_of(session) == dragged_to
}

test "the camera stays on an ant as the viewer zooms out, until it's all the way out" {
  var session = session_with([])
  id = tap_a_porter(edit session)
  watch(edit session, 3)
  for _ in 0..2 { session.grant(:zoom(0.5)) }
  watch(edit session, 2)
  expect (middle_of(session) - session.colony.ants[id].body.at).length() < 20
  expect session.viewpoint.can_zoom_out()

  session.grant(:zoom(0.5))
  watch(edit session, 2)
  expect middle_of(session) == vec2(800, 500) and not session.viewpoint.can_zoom_out()
  expect session.followed_ant == id
}

test "a tap on bare soil pours nothing, and lets the ant go" {
  var session = session_with([])
  _ = tap_a_porter(edit session)
  session.grant(:tap(800, 300))
  expect session.followed_ant is none and session.colony.meadow.drips.is_empty()
}

test "time stands still when it's paused, and runs at four times the rate when it's sped up" {
  var session = session_with([])
  watch(edit session, 1)
  expect session.colony.tick == 30
  session.grant(:toggle(:paused))
  watch(edit session, 1)
  expect session.colony.tick == 30
  session.grant(:toggle(:fast))
  watch(edit session, 1)
  expect session.colony.tick == 150
  session.grant(:toggle(:fast))
  expect session.pace == :normal
}

test "a new colony has its chambers sealed again, and nobody is followed" {
  var session = session_with([])
  session.grant(:add_crowd)
  session.grant(:follow_drop)
  watch(edit session, 2)
  session.grant(:start_over)
  expect session.colony.sealed_chambers().size == 6
  expect session.followed_ant is none and not session.viewpoint.can_zoom_out()
}

test "watching the ants doesn't change what they do" {
  var watched = session_with([]), ignored = session_with([])
  for wish in [Wish.follow_drop, :zoom(2), :let_go, :follow_drop] {
    watched.grant(wish)
    watch(edit watched, 2)
    watch(edit ignored, 2)
  }

  expect_same_colony(watched, ignored)
}

test "the camera stays with a drop to its end, and the colony is none the wiser" {
  set_time_limit(2m)
  var watched = session_with([]), ignored = session_with([])
  watch(edit watched, 5)
  watched.grant(:follow_drop)
  var seconds = 5
  while watched.followed_drop is some(drop) and not drop.is_digested {
    expect seconds < 300 and watched.followed_ant == drop.holder
    watch(edit watched, 1)
    seconds += 1
  }

  expect (watched.followed_drop?.mouths.size else 0) >= 3
  watch(edit watched, 2)
  watch(edit ignored, F64(seconds) + 2)
  expect_same_colony(watched, ignored)
}

fn poured_during(edit session: Session, seconds: F64) -> Int {
  before = session.colony.ledger.poured.total()
  watch(edit session, seconds)
  session.colony.ledger.poured.total() - before
}

test "no syrup comes while Refill is off, and it keeps coming once that's on again" {
  set_time_limit(2m)
  var session = session_with([])
  session.grant(:refill(false))
  expect poured_during(edit session, 40) == 0
  session.grant(:refill(true))
  for _ in 0..3 { expect poured_during(edit session, 30) >= 2 * 1200 }
}

test "a tap and a key each pour one drip of the chosen syrup" {
  (dye, wish) = (each(Dye.rose, :gold, :blue), each(Wish.drip, :tap(800, 100)))
  var session = session_with([])
  var expected = copy session.colony.ledger.poured
  for step in [Wish.refill(false), :choose(dye), wish] { session.grant(step) }
  watch(edit session, 3)
  expected.add(dye, 1200)
  expect session.colony.ledger.poured == expected
}

test "blue that's poured on a full puddle of gold isn't lost" {
  var session = session_with([])
  session.grant(:refill(false))
  for _ in 0..5 { session.grant(:tap(800, 100)) }
  for wish in [Wish.choose(:blue), :tap(800, 100)] { session.grant(wish) }
  watch(edit session, 1)
  expect census.account(session.colony, :gold).drops.in_puddles == 6000
  expect census.account(session.colony, :blue).drops.in_puddles == 1200
}

test "on a phone, a crowd arrives in the part of the nest that's shown" {
  var session = Session(Viewpoint(375, 740))
  session.grant(:add_crowd)
  expect session.colony.sealed_chambers() == [8, 9, 10, 11, 13]
}

test "the keys open the chamber that's in view, and pour on the meadow above it, as taps can" {
  var session = session_with([])
  id = each(8..14)
  center = nest.chambers[id].center
  session.viewpoint.glide(center, 9, 1)
  for wish in [Wish.add_crowd, :drip] { session.grant(wish) }
  expect session.colony.opened_at[id] is not none and session.colony.sealed_chambers().size == 5
  expect (session.colony.meadow.drips[0].at.x - center.x).abs() < 80
}

type Input =
  | tap(u8, u8)
  | drag(i8, i8)
  | zoom_in
  | show_all
  | crowd
  | follow
  | follow_ant
  | let_go
  | drip
  | take_back
  | trace
  | end_trace
  | pause
  | start_over

table wish_for(input: Input) -> Wish {
  :tap(x, y)    => :tap(F64(x) * 7, F64(y) * 4)
  :drag(dx, dy) => :move(Motion { x: 800, y: 500, dx: F64(dx) * 9, dy: F64(dy) * 9, pointer_count: 1 })
  :zoom_in      => :zoom(2)
  :show_all     => :zoom(0)
  :crowd        => :add_crowd
  :follow       => :follow_drop
  :follow_ant   => :follow_ant
  :let_go       => :let_go
  :drip         => :drip
  :take_back    => :take_back
  :trace        => :trace_next
  :end_trace    => :end_trace
  :pause        => :toggle(:paused)
  :start_over   => :start_over
}

test "whatever the viewer does, the camera stays on the world and the drops add up" (
  inputs: [Input; 8],
) {
  set_time_limit(5m)
  var session = session_with([])
  for input in inputs {
    session.grant(wish_for(input))
    watch(edit session, 0.1)
    middle = middle_of(session)
    expect -1 < middle.x < 1601 and -1 < middle.y < 1001
  }

  for dye in Dye.all {
    found = census.account(session.colony, dye)
    expect found.drops.in_puddles + found.drops.in_ants + found.drops.in_jars + found.drops.digested
      == found.poured
  }
}

type Look = drag(i8, i8) | zoom_in | zoom_out | wheel(i8) | follow | let_go | wait

// How many of the world's units there are between the edges of one view and the other's.
fn distance_between(one: Viewpoint, other: Viewpoint) -> F32 {
  (a, b) = (one.camera(), other.camera())
  max((a.top_left - b.top_left).length(), (a.top_left + a.size - b.top_left - b.size).length())
}

test "wherever the camera has gone, Show all is offered if it would move it, and is gray after" (
  looks: [Look; 10],
  is_phone: Bool,
) {
  set_time_limit(5m)
  var session = session_with([])
  if is_phone { session.viewpoint.resize(844, 390, toolbar_top: 324) }
  session.grant(:toggle(:paused))
  for look in looks {
    match look {
      :drag(dx, dy) => session.grant(wish_for(:drag(dx, dy)))
      :zoom_in => session.grant(:zoom(2))
      :zoom_out => session.grant(:zoom(0.5))
      :wheel(turn) => session.grant(:move(Motion { x: 100, y: 300, scale: 1 + F64(turn) / 200 }))
      :follow => session.grant(:follow_drop)
      :let_go => session.grant(:let_go)
      :wait => watch(edit session, 1)
    }

    watch(edit session, 0.1)
    var all = copy session.viewpoint
    all.move(all.zoom_about_middle(0))
    expect session.viewpoint.can_zoom_out() or distance_between(session.viewpoint, all) < 5
    expect not all.can_zoom_out() and all.shows(vec2(1, 1)) and all.shows(vec2(1599, 999))
  }
}
