// A colony and the person who's watching it. The page passes on their wishes, and the time.
import shading { Vec2, random, vec2 }
import extra/gestures { Motion }
import ../colony/colony { Colony }
import ../colony/land
import ../colony/nest
import ../colony/offering { Offering }
import ../colony/time { ticks_per_second }
import ../colony/followed_drop { FollowedDrop }
import ../draw/figure { Figure }
import ../rules/drops { Dye }
import ./director { Director }
import ./history { History }
import ./keeper
import ./viewpoint { Viewpoint }

const fingertip_pixels: F32 = 12

pub table Pace | factor: F64 {
  paused       | 0
  normal       | 1
  fast         | 4
}

pub type Wish =
  | move(Motion)
  | zoom(F64)
  | tap(x: F64, y: F64)
  | choose(Dye)
  | refill(Bool)
  | add_crowd
  | follow_ant
  | follow_drop
  | let_go
  | drip
  | take_back
  | trace_next
  | end_trace
  | toggle(Pace)
  | start_over

// `unspent` is the part of a tick that has gone by since the last one. To trace is to watch all
// of an `offering`, which the viewer's next drip becomes if it `awaits_offering`. To follow is to
// keep the camera on one ant, or on whoever holds one drop.
pub type Session {
  pub readonly colony: Colony,
  pub viewpoint: Viewpoint,
  pub readonly unspent: F64 = 0,
  pub readonly dye: Dye = :gold,
  pub readonly is_refilling: Bool = true,
  pub readonly followed_ant: Size? = none,
  pub readonly followed_drop: FollowedDrop? = none,
  pub readonly awaits_offering: Bool = false,
  pub readonly offering: Offering? = none,
  pub readonly history: History = History {},
  pub readonly pace: Pace = :normal,
  // Whether the offering is the viewer's last drip, so that taking that back ends its trace.
  is_last_drip_traced: Bool = false,
  seed: Int,
  director: Director = Director(),
}
  // Every mark is on a real drop.
  claim if @offering is some(offering) { offering.marks.agree_with(@colony.ledger) }

  // No drip counts as traced once its trace has ended.
  claim if @is_last_drip_traced { @offering is not none }

  // A followed drop is only marked while its offering is traced.
  claim if @followed_drop is some(drop) and drop.is_marked { @offering?.marks.dye == drop.dye }

pub fn Session.new(viewpoint: Viewpoint, seed: Int = 1) -> Session {
  Session { colony: Colony(seed), viewpoint, seed }
}

pub fn Session.grant(edit self, wish: Wish) {
  // Only these touch the colony. Looking around, following and tracing leave it just as it was.
  claim wish is :tap(_, _) | :drip | :take_back | :add_crowd | :start_over
    or identical(@colony, old @colony)

  // Nor can following, or letting go, change how an offering spreads.
  claim wish is :tap(_, _) | :drip | :take_back | :end_trace | :start_over
    or identical(@offering, old @offering)

  // There's one step of undo, and only the viewer's own pouring gives them another.
  claim wish is :tap(_, _) | :drip
    or @colony.drops_to_take_back() <= old @colony.drops_to_take_back()
  claim if wish is :take_back | :start_over { not @can_take_back() }
  claim if wish is :take_back and not old @can_take_back() { identical(self, old self) }

  match wish {
    :move(motion) => {
      @viewpoint.move(motion)
      @director.yield_to(motion, @viewpoint)
    }
    :zoom(scale) => @grant(:move(@viewpoint.zoom_about_middle(scale)))
    :follow_ant => if @ant_at(@viewpoint.center(), land.width) is some(id) { @follow(id) }
    :follow_drop => @follow_drop()
    :let_go => @let_go()
    :drip => @drip_in_view()
    :take_back => @take_back()
    :trace_next => @awaits_offering = not @awaits_offering
    :end_trace => @end_trace()
    :toggle(pace) => @pace = if @pace == pace { :normal } else { pace }
    :start_over => self = Session(@viewpoint.reset(), seed: @seed + 1)
    :tap(x, y) => @touch(@viewpoint.place_under(x, y))
    :choose(dye) => @dye = dye
    :refill(is_on) => @is_refilling = is_on
    :add_crowd => @add_crowd()
  }
}

// On the meadow a tap has to hit an ant squarely to follow her, since it's more likely meant to
// pour.
fn Session.touch(edit self, at: Vec2) {
  is_outdoors = at.y < land.surface
  slack = if is_outdoors { 0 } else { fingertip_pixels / @viewpoint.pixels_per_unit() }
  if @ant_at(at, slack) is some(id) {
    @follow(id)
  } else if is_outdoors {
    @pour(at)
  } else if @colony.sealed_chambers().first_where(id => nest.chambers[id].has(at)) is some(id) {
    @colony.open(id)
  } else {
    @let_go()
  }
}

// The ant who's drawn nearest to a place, if she's within `slack` of it.
fn Session.ant_at(self, at: Vec2, slack: F32) -> Size? {
  var nearest: Size? = none, least = slack
  for id, ant in @colony.ants {
    distance = Figure.of(ant, @colony.ledger.vessels[ant.belly], F32(@unspent)).distance(at)
    if distance < least { (nearest, least) = (id, distance) }
  }

  nearest
}

// It opens a chamber that the viewer can see, if there is one.
fn Session.add_crowd(edit self) {
  sealed = @colony.sealed_chambers()
  in_view = sealed.filter(id => @viewpoint.shows(nest.chambers[id].center))
  if (in_view + sealed).first() is some(id) { @colony.open(id) }
}

// The keyboard has no pointer, so its drip falls somewhere in the part of the meadow that's shown.
fn Session.drip_in_view(edit self) {
  camera = @viewpoint.camera()
  x = camera.top_left.x + camera.size.x * (0.1 + random(@colony.tick) * 0.8)
  @pour(vec2(x, land.horizon))
}

fn Session.pour(edit self, at: Vec2) {
  if @awaits_offering {
    @end_trace()
    @offering = Offering.of_next_drip(@colony, @dye)
  }

  (@is_last_drip_traced, @awaits_offering) = (@awaits_offering, false)
  @colony.drip(at, @dye, is_viewers: true)
}

pub fn Session.can_take_back(self) -> Bool { @colony.drops_to_take_back() > 0 }

// An offering always has all of its drops, so its trace can't outlast it.
fn Session.take_back(edit self) {
  // The trace only ends with its own drip, and otherwise every mark stays where it was.
  claim if old @offering is some(before) and not old @is_last_drip_traced {
    @offering is some(after)
      and every vessel: Size { after.marks.count(vessel) == before.marks.count(vessel) }
  }

  if not @can_take_back() { return }
  if @is_last_drip_traced { @end_trace() }
  @colony.take_back()
  if edit @offering is some(offering) { offering.watch_take_back(@colony) }
}

fn Session.end_trace(edit self) {
  (@offering, @is_last_drip_traced) = (none, false)
  if edit @followed_drop is some(drop) { drop.unmark() }
}

fn Session.follow(edit self, ant: Size) {
  (@followed_ant, @followed_drop) = (ant, none)
  @director.close_in(@viewpoint)
}

fn Session.follow_drop(edit self) {
  drop = FollowedDrop.begin(@colony, @dye, offering: @offering) else return
  @follow(drop.holder)
  @followed_drop = drop
}

fn Session.let_go(edit self) {
  (@followed_ant, @followed_drop) = (none, none)
  @director.pull_back()
}

pub fn Session.advance(edit self, seconds: F64) {
  // With Refill off, the ants get only what the viewer gives them. No crowd comes unasked.
  claim before Colony.drip(_, _, _, _) { old @is_refilling }
  claim never uses Colony.open

  // Refill's drips are never the viewer's to take back, and nothing is taken back unasked.
  claim @colony.drops_to_take_back() <= old @colony.drops_to_take_back()
  claim never uses Colony.take_back

  @unspent += seconds * @pace.factor * ticks_per_second
  while @unspent >= 1 {
    invariant @colony.drops_to_take_back() <= old @colony.drops_to_take_back()

    @tick()
    @unspent -= 1
  }

  subject = @followed_ant.map(id => @viewpoint.aim_for(@colony.ants[id].seen_at(F32(@unspent))))
  @director.aim(edit @viewpoint, subject, seconds * max(@pace.factor, 1))
}

fn Session.tick(edit self) {
  @history.watch(@colony)
  if @is_refilling { keeper.top_up(edit @colony) }
  @colony.step()
  if edit @offering is some(offering) { offering.watch(@colony) }
  if edit @followed_drop is some(drop) {
    drop.watch(@colony, offering: @offering)
    @followed_ant = drop.holder
  }
}
