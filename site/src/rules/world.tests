import ./speck { Speck }

import ./storm { opening_storm }

fn following(seed: Int) -> World { World { journey: Journey(Speck.born(opening_storm, seed)) } }

test "at the normal pace, a second is ten in the storm at first, and later thirty-six" {
  var world = following(3)
  for _ in 0..64 { world.pass(1.0 / 16.0) }
  expect world.journey?.speck.seconds() == 40
  world.pass(50.0)
  for _ in 0..64 { world.pass(1.0 / 16.0) }
  expect world.journey?.speck.seconds() == 540 + 144
}

test "nothing moves during a pause" {
  var world = World { ..following(3), is_paused: true }
  before = copy world
  world.pass(5.0)
  expect world == before
}

test "a journey ends the same way at any pace and frame rate" (seed: u8, frames: List<(Pace, u8)>) {
  var watched = following(seed), skipped = following(seed)
  for (pace, hundredths) in frames {
    watched.pace = pace
    watched.pass(F64(hundredths) / 100.0)
  }

  watched.skip_to_end()
  skipped.skip_to_end()
  expect watched.journey == skipped.journey and skipped.journey?.is_over() == true
}

test "locking onto one of the swarm finds that very speck, and doesn't change its course" {
  var world = World { swarm: Swarm(opening_storm, 12) }
  world.pass(30.0)
  for speck in world.swarm.specks {
    expect Journey.retraced(opening_storm, speck.seed, speck.ticks).speck == speck
  }
}

test "the swarm is replenished as its specks land" {
  var world = World { swarm: Swarm(opening_storm, 5), pace: :fast }
  world.pass(100.0)
  expect world.swarm.specks.size == 5 and world.swarm.specks.all(speck => speck.fate is none)
}
