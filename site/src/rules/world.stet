// All that happens in the storm as time passes. It knows nothing of how it's being looked at.
import ./journey { Journey }
import ./point { Point }
import ./rates { tick_seconds }
import ./swarm { Swarm }

// How many seconds pass in the storm for each of the visitor's.
pub table Pace | factor: Int {
  slow         | 8
  steady       | 30
  fast         | 120
}

// This is several times the longest journey that the tests have found.
const ticks_to_any_end = 20_000

pub data World {
  swarm: Swarm,
  journey: Journey? = none,
  pace: Pace = :steady,
  is_paused: Bool = false,
  // The visitor's seconds so far, not counting pauses.
  clock: F64 = 0.0,
  // How much of the next tick has gone by, from 0 up to 1.
  tick_share: F64 = 0.0,
}

// `seconds` is the visitor's time.
pub fn World.pass(edit self, seconds: F64) {
  if @is_paused { return }
  due = @tick_share + seconds * F64(@pace.factor) / F64(tick_seconds)
  ticks = due.floor().to_int_clamped(0)
  @clock += seconds
  @tick_share = due - due.floor()
  for _ in 0..ticks { @swarm.tick() }
  if edit @journey is some(journey) { journey.travel(ticks) }
}

pub fn World.skip_to_end(edit self) {
  if edit @journey is some(journey) { journey.travel(ticks_to_any_end) }
}

pub fn World.followed_position(self) -> Point? { @journey?.speck.position(@tick_share) }
