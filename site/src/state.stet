// What the page knows, and the ways in which it can change.
import browser
import worker
import extra/gestures { Motion }
import widgets/toasts
import ./paint/pen { to_image }
import ./paint/portrait
import ./paint/sky { Scenery }
import ./paint/wind { trace_streaks }
import ./rules/census { Census }
import ./rules/journey { Journey }
import ./rules/places { Place }
import ./rules/point { Point }
import ./rules/sights { kinds_found, nearest_sight, sight_at, sights }
import ./rules/storm { Storm }
import ./rules/swarm { Swarm }
import ./rules/tours { Tour }
import ./rules/visit { Visit, world_after }
import ./rules/world { Pace, World }

const swarm_size = 700
pub const census_size = 300

pub var visit = Visit(World {}, Point { x: 1000.0, y: 800.0 })

pub live storm = @visit.world.storm

pub live streaks = trace_streaks(@storm)

// Whether the storm's specks and tally have arrived.
pub live is_ready = not @visit.world.census.tally.ends.is_empty()

// This is none for the moment that it takes to paint the cloud.
pub var scenery: Scenery? = none

// Where the mouse is over the picture, in pixels.
pub var pointer: Point? = none

// The place in the storm that the panel describes, and what's found there.
live spot_pixel = @pointer else @visit.camera.middle()
pub live spot = @visit.camera.to_world(@spot_pixel)
pub live found = kinds_found(@visit.world, @visit.camera, @spot_pixel)

pub live is_following = @visit.world.journey is not none

// The landed hailstone that's lying cut open, if there is one.
pub var cut_stone: Journey? = none

// Pictures that aren't painted at every frame watch this, to be painted again at their new size.
pub live window_size = @visit.camera.size

var tours_taken = Map<Tour, Size>()

// These two take a moment, so they're done in workers, unless a worker can't be loaded.
task paint_cloud {
  cloud = await worker.run(() => portrait.storm_cloud()) else portrait.storm_cloud()
  @scenery = Scenery(to_image(cloud), to_image(portrait.mist()))
}

task fill_with_specks {
  run while not @is_ready
  restart on @storm

  wanted = @storm
  (swarm, census) = await worker.run(() => first_specks(wanted)) else first_specks(wanted)
  @visit.populate(swarm, census)
}

fn first_specks(wanted: Storm) -> (Swarm, Census) {
  (Swarm(wanted, swarm_size), Census(wanted, census_size))
}

pub fn pass(seconds: F64, glides: Bool) {
  claim identical(@visit.world, world_after(old @visit.world, seconds))

  @visit.pass(seconds, glides)
}

// This and the six after it are the ways of looking, and each leaves the storm alone.
pub fn resize(size: Point) {
  claim identical(@visit.world, old @visit.world)

  if size != @visit.camera.size { @visit.resize(size) }
}

pub fn move(motion: Motion) {
  claim identical(@visit.world, old @visit.world)

  to = Point { x: motion.x, y: motion.y }
  @visit.gesture(to - Point { x: motion.dx, y: motion.dy }, to, motion.scale)
}

pub fn point_at(pixel: Point?) {
  claim identical(@visit.world, old @visit.world)

  @pointer = pixel
}

pub fn set_depth(depth: F64) {
  claim identical(@visit.world, old @visit.world)

  @visit.set_depth(depth)
}

pub fn dive(place: Place) {
  claim identical(@visit.world, old @visit.world)

  @visit.fly_to(place.at(), place.span)
}

pub fn show_close_up() {
  claim identical(@visit.world, old @visit.world)

  @visit.zoom_to(:close_up)
}

pub fn show_whole_storm() {
  claim identical(@visit.world, old @visit.world)

  @visit.zoom_to(:whole_storm)
}

pub fn set_pace(pace: Pace) { @visit.set_pace(pace) }

pub fn toggle_pause() { @visit.set_paused(not @visit.world.is_paused) }

// A journey is only left by letting go, so that a stray tap can't lose it.
pub fn lock_onto_speck_at(pixel: Point) {
  claim if old @visit.world.journey is not none { identical(@visit.world, old @visit.world) }

  if @is_following { return }
  if sight_at(sights(@visit.world, @visit.camera), pixel) is some(sight) { follow(sight.journey()) }
}

pub fn lock_onto_nearest() {
  claim if old @visit.world.journey is not none { identical(@visit.world, old @visit.world) }

  if @is_following { return }
  if nearest_sight(sights(@visit.world, @visit.camera), @visit.camera.middle()) is some(sight) {
    follow(sight.journey())
  } else {
    toasts.show("There's no speck in view. Zoom out, or move into the cloud.")
  }
}

// If she's following a droplet, that's tried again in the new storm.
pub fn change_storm(wanted: Storm) {
  before = @visit.world.storm
  if @is_following {
    @visit.try_again(wanted)
    Window.scroll("panel", 0, 0)
  } else {
    @visit.change_storm(wanted)
  }

  if @visit.world.storm != before { @tours_taken.clear() }
}

pub fn take_tour(tour: Tour) {
  turn = @tours_taken.get(tour) else 0
  follow(tour.journey(@visit.world.census.tally, turn) else return)
  @tours_taken[tour] = turn + 1
  @visit.set_paused(false)
}

pub fn follow_widest() {
  seed = @visit.world.census.tally.widest() else return
  follow(Journey.from_birth(@visit.world.storm, seed))
  @visit.set_paused(false)
}

fn follow(journey: Journey) {
  proved require journey.speck.storm == @visit.world.storm

  @visit.lock_onto(journey)
  Window.scroll("panel", 0, 0)
}

pub fn skip_to_end() { @visit.skip_to_end() }

// Once a journey is over there's nothing more to see there, so the view goes back to the storm.
pub fn let_go() {
  is_over = @visit.world.journey?.is_over() else return
  @visit.let_go()
  if is_over { show_whole_storm() }
}

pub fn cut_open() {
  journey = @visit.world.journey else return
  if journey.speck.fate == :hail { @cut_stone = journey }
}

// `position` is the stage's, in the cut stone's record.
pub fn watch_grow(position: Size) {
  put_stone_down()
  @visit.go_back(position)
  Window.scroll("panel", 0, 0)

  // "Cut it open" has gone, so the focus goes to the picture, where Space plays.
  Window.focus("storm")
}

pub fn put_stone_down() { @cut_stone = none }
