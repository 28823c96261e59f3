// All that happens in the storm as time passes. It knows nothing of how it's being looked at.
import ./census { Census }
import ./journey { Journey }
import ./point { Point }
import ./rates { tick_seconds }
import ./swarm { Swarm }

// How many seconds pass in the storm for each of the visitor's.
pub table Pace | factor: Int {
  slow         | 8
  steady       | 30
  fast         | 120
}

// This is several times the longest journey that the tests have found.
const ticks_to_any_end = 20_000

pub data World {
  swarm: Swarm = Swarm(0),
  census: Census = Census(0),
  journey: Journey? = none,
  pace: Pace = :steady,
  is_paused: Bool = false,
  // The visitor's seconds so far, not counting pauses.
  clock: F64 = 0.0,
  // How much of the next tick has gone by, from 0 up to 1.
  tick_share: F64 = 0.0,
  // How far the visitor has been carried by the specks that she has followed, and how fast she's
  // going now. The motes around her are carried too, or they'd go by too fast to see.
  carried: Point = Point {},
  own_velocity: Point = Point {},
}

// `seconds` is the visitor's time.
pub fn World.pass(edit self, seconds: F64) {
  if @is_paused { return }
  before = @followed_position()
  due = @tick_share + seconds * F64(@pace.factor) / F64(tick_seconds)
  ticks = due.floor().to_int_clamped(0)
  @clock += seconds
  @tick_share = due - due.floor()
  for _ in 0..ticks { @swarm.tick() }
  if edit @journey is some(journey) { journey.travel(ticks) }
  if before is some(from) and @followed_position() is some(to) { @carried += to - from }
  @own_velocity = @own_velocity.toward(@followed_velocity(), min(1.0, seconds))
}

pub fn World.skip_to_end(edit self) {
  if edit @journey is some(journey) { journey.travel(ticks_to_any_end) }
}

pub fn World.followed_position(self) -> Point? { @journey?.speck.position(@tick_share) }

fn World.followed_velocity(self) -> Point {
  journey = @journey else return Point {}
  if journey.is_over() { Point {} } else { journey.speck.velocity() }
}
