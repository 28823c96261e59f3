// All that happens in the storm as time passes. It knows nothing of how it's being looked at.
import ./census { Census }
import ./curves { blend, ramp }
import ./journey { Journey, Waypoint }
import ./point { Point }
import ./rates { tick_seconds }
import ./storm { Storm, opening_storm }
import ./swarm { Swarm }

pub table Pace | label: Str {
  slow         | "Slow"
  normal       | "Normal"
  fast         | "Fast"
}

// The longest journey that has been found took about 10,200 ticks.
const ticks_to_any_end = 30_000

pub data World {
  storm: Storm = opening_storm,
  swarm: Swarm = Swarm(opening_storm, 0),
  census: Census = Census(opening_storm, 0),
  journey: Journey? = none,
  pace: Pace = :normal,
  is_paused: Bool = false,
  // The visitor's seconds so far, not counting pauses.
  clock: F64 = 0.0,
  // How much of the next tick has gone by, from 0 up to 1.
  tick_share: F64 = 0.0,
  // How far the visitor has been carried by the specks that she has followed, and how fast she's
  // going now. The motes around her are carried too, or they'd go by too fast to see.
  carried: Point = Point {},
  own_velocity: Point = Point {},
}

pub fn World.is_one_storm(self) -> Bool {
  @swarm.storm == @storm
    and @census.storm == @storm
    and (@journey?.speck.storm else @storm) == @storm
}

// Leaves all of the old storm behind. The new one has no specks until it's populated.
pub fn World.enter(edit self, storm: Storm) {
  @journey = none
  if storm == @storm { return }
  @storm = storm
  @swarm = Swarm(storm, 0)
  @census = Census(storm, 0)
}

// `seconds` is the visitor's time.
pub fn World.pass(edit self, seconds: F64) {
  claim if old @is_paused { identical(self, old self) }

  if @is_paused { return }
  before = @followed_position()
  due = @tick_share + seconds * @speed() / F64(tick_seconds)
  ticks = due.floor().to_int_clamped(0)
  @clock += seconds
  @tick_share = due - due.floor()
  for _ in 0..ticks { @swarm.tick() }
  if edit @journey is some(journey) { journey.travel(ticks) }
  if before is some(from) and @followed_position() is some(to) { @carried += to - from }
  @own_velocity = @own_velocity.toward(@followed_velocity(), min(1.0, seconds))
}

// How many seconds pass in the storm for each of the visitor's. A droplet's first minutes are its
// most eventful, so the normal pace lingers over them.
fn World.speed(self) -> F64 {
  match @pace {
    :slow => 6.0
    :normal => blend(10.0, 36.0, ramp(@followed_age() else 1_000.0, 240.0, 420.0))
    :fast => 120.0
  }
}

// In seconds. This is none unless a journey is under way.
fn World.followed_age(self) -> F64? {
  journey = try @journey
  if journey.is_over() { none } else { F64(journey.speck.seconds()) }
}

pub fn World.skip_to_end(edit self) {
  if edit @journey is some(journey) { journey.travel(ticks_to_any_end) }
}

pub fn World.followed_position(self) -> Point? { @journey?.speck.position(@tick_share) }

// The followed speck's path, as far as where it's drawn.
pub fn World.trail(self) -> List<Waypoint> {
  claim identical(result.last()?.at, @followed_position())
  claim if @journey is some(journey) {
    identical(result[..result.size - 1], journey.path[..journey.speck.ticks])
  }

  journey = @journey else return []
  var path = copy journey.path
  path[path.size - 1].at = journey.speck.position(@tick_share)
  path
}

fn World.followed_velocity(self) -> Point {
  journey = @journey else return Point {}
  if journey.is_over() { Point {} } else { journey.speck.velocity() }
}
