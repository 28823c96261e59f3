// A visitor in the storm: the world, and the camera through which she sees it.
import ./bounds
import ./camera { Camera }
import ./census { Census }
import ./journey { Journey, is_further_on, is_same_life }
import ./point { Point }
import ./speck { Speck }
import ./storm { Storm }
import ./swarm { Swarm }
import ./tries { Tries }
import ./world { Pace, World }

// What the zoom is easing toward. A close-up goes on adjusting as the followed speck changes size.
pub type Goal = stay | span(F64) | close_up | whole_storm

pub type Visit {
  pub readonly world: World,
  pub readonly camera: Camera,
  pub readonly goal: Goal = :stay,
  // Where the camera is flying to, if it isn't following a speck.
  destination: Point? = none,
  // How the followed droplet ended before, if it's being tried again.
  earlier: Tries = Tries(),
}
  // Nothing from another storm is ever in it.
  claim @world.is_one_storm()
  claim every end in @earlier.ends {
    @world.journey?.is_from_base == true and @world.journey?.speck.seed == end.seed
  }
  // No way of looking changes anything in the storm. This covers any method that's added later.
  // If one has to be an exception, it needs a line among the claims of the view Picture too.
  claim every method except [
    pass,
    populate,
    change_storm,
    lock_onto,
    try_again,
    go_back,
    let_go,
    set_pace,
    set_paused,
    skip_to_end,
  ] { identical(@world, old @world) }
  // And short of locking on, trying again, going back or letting go, all that can happen to a
  // journey is more ticks.
  claim every method except [lock_onto, try_again, go_back, let_go] {
    is_further_on(old @world.journey, @world.journey)
  }

pub fn Visit.new(world: World, size: Point) -> Visit {
  require world.is_one_storm()

  Visit { world, camera: Camera(size) }
}

// Moves the storm on, and then the camera after it. Without `glides`, the camera jumps to its goal.
pub fn Visit.pass(edit self, seconds: F64, glides: Bool = true) {
  // The storm moves on just as it would if there were no camera.
  claim identical(@world, world_after(old @world, seconds))

  if @goal is :whole_storm and bounds.turn_for_home(@camera) is some(home) { @destination = home }
  pixel = @camera.to_screen(@focus())
  @world = world_after(@world, seconds)
  if @world.journey is none and @destination is none { return }
  ease = if glides { 1.0 - (-5.0 * seconds).exp() } else { 1.0 }
  step = (@goal_span() / @camera.span).ln()
  most = if glides { 5.5 * seconds } else { step.abs() }
  span = @camera.span * (step * ease).clamp(-most, most).exp()
  @camera.pin(@focus(), pixel.toward(@camera.middle(), ease), span)
}

pub fn world_after(take world: World, seconds: F64) -> World {
  claim is_further_on(old world.journey, result.journey)
  claim if old world.is_one_storm() { result.is_one_storm() }

  world.pass(seconds)
  world
}

// The point that the camera is keeping to, or heading for.
pub fn Visit.focus(self) -> Point {
  @world.followed_position() else @destination else @camera.center
}

fn Visit.goal_span(self) -> F64 {
  match @goal {
    :stay => @camera.span
    :span(span) => span
    :whole_storm => @camera.widest_span()
    :close_up => close_up_span(@world.journey?.speck.body.radius() else 0.0)
  }
}

// A larger speck fills more of the screen, so that it's seen to grow as the camera backs away.
fn close_up_span(radius: F64) -> F64 {
  diameter = max(radius * 0.002, 0.00001)
  diameter / (0.1 * (diameter / 0.00001).pow(0.16))
}

// A drag, a pinch or a turn of the wheel: what was at `from` is now at `to`, and `scale` times as
// large. A camera that's locked onto a speck only zooms.
pub fn Visit.gesture(edit self, from: Point, to: Point, scale: F64) {
  if @world.journey is none {
    @destination = none
    @goal = :stay
    @camera.steer(from, to, scale)
  } else if scale != 1.0 {
    @goal = :stay
    @camera.pin(@focus(), @camera.to_screen(@focus()), @camera.span / scale)
  }
}

pub fn Visit.set_depth(edit self, depth: F64) {
  @gesture(@camera.middle(), @camera.middle(), @camera.span / @camera.span_at(depth))
}

// Glides to another zoom, without leaving this spot or this speck.
pub fn Visit.zoom_to(edit self, goal: Goal) {
  @destination = @focus()
  @goal = goal
}

pub fn Visit.fly_to(edit self, place: Point, span: F64) {
  // Crossing the storm while zoomed in would be a blur, so that's a cut.
  if not @camera.shows(@camera.to_screen(place), 0.0) {
    @camera.pin(place, @camera.middle(), @camera.span)
  }

  @destination = place
  @goal = :span(span)
}

pub fn Visit.resize(edit self, size: Point) { @camera.resize(size) }

pub fn Visit.change_storm(edit self, storm: Storm) {
  claim if old @world.journey is none { @world.storm == storm } else { identical(self, old self) }

  // The camera, the speed and the pause stay as they were.
  claim identical(@camera, old @camera) and identical(@goal, old @goal)
  claim @world.pace == old @world.pace and @world.is_paused == old @world.is_paused

  if @world.journey is none { @world.enter(storm) }
}

// Specks that were made for an earlier storm are turned away.
pub fn Visit.populate(edit self, take swarm: Swarm, take census: Census) {
  if swarm.storm != @world.storm or census.storm != @world.storm { return }
  @world.swarm = swarm
  @world.census = census
}

pub fn Visit.lock_onto(edit self, journey: Journey) {
  proved require journey.speck.storm == @world.storm
  claim identical(@world.journey, some(journey))

  @world.journey = journey
  @earlier = Tries()
  @fly_to(@focus(), @camera.span)
  @goal = :close_up
}

// Starts the same droplet from its birth, in this storm. The zoom and the speed stay as they were.
pub fn Visit.try_again(edit self, storm: Storm) {
  claim if old @world.journey is some(last) and last.is_over() and last.is_from_base {
    identical(@world.journey?.start, some(Speck.born(storm, last.speck.seed)))
      and @world.journey?.is_from_base == true
      and @world.journey?.speck.ticks == 0
      and not @world.is_paused
  } else {
    identical(self, old self)
  }

  ended = copy @world.journey else return
  if not ended.can_be_tried_again() { return }
  goal = copy @goal
  @earlier.add(ended.speck)
  @world.enter(storm)
  @world.journey = Journey.from_birth(storm, ended.speck.seed)
  @world.is_paused = false
  @fly_to(@focus(), @camera.span)
  @goal = goal
}

// Takes a landed hailstone back to when the stage at this position began, paused and in close-up.
pub fn Visit.go_back(edit self, position: Size) {
  claim if old @world.journey is some(stone) and has_stage_to_watch(stone, position) {
    @world.journey is some(now)
      and is_same_life(now, stone)
      and identical(now, stone.before_stage(position))
      and @world.is_paused
      and @goal is :close_up
  } else {
    identical(self, old self)
  }

  // The speed and the rest of the storm stay as they were, and it isn't another try.
  claim identical(@world, World {
    ..old @world,
    journey: @world.journey,
    is_paused: @world.is_paused,
  })

  claim identical(@tries(), old @tries())

  landed = copy @world.journey else return
  if landed.speck.fate != :hail or position >= landed.speck.body.ice.stages.size { return }

  // This try stays on the list, if there is one, while it's under way again.
  if not @earlier.ends.is_empty() { @earlier.add(landed.speck) }
  @world.journey = landed.before_stage(position)
  @world.is_paused = true
  @goal = :close_up
  @camera.pin(@focus(), @camera.middle(), @goal_span())
}

spec fn has_stage_to_watch(stone: Journey, position: Size) -> Bool {
  stone.speck.fate == :hail and position < stone.speck.body.ice.stages.size
}

// The followed droplet's finished tries, from its second try on.
pub fn Visit.tries(self) -> List<Speck> {
  claim every end in result {
    @world.journey?.speck.seed == end.seed and end.fate is not none
  }

  journey = @world.journey else return []
  if @earlier.ends.is_empty() { return [] }
  var all = copy @earlier
  all.add(journey.speck)
  all.ends
}

pub fn Visit.let_go(edit self) {
  claim @world.storm == old @world.storm

  @world.journey = none
  @earlier = Tries()
  @destination = none
  @goal = :stay
}

pub fn Visit.set_pace(edit self, pace: Pace) { @world.pace = pace }

pub fn Visit.set_paused(edit self, is_paused: Bool) { @world.is_paused = is_paused }

pub fn Visit.skip_to_end(edit self) {
  @world.skip_to_end()
  @camera.pin(@focus(), @camera.middle(), @camera.span)
}
