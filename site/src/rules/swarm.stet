// The specks that fill the wide view. They obey the same rules as the one that's being followed.
import ./curves { scramble }
import ./speck { Speck, after_a_tick, is_retraceable }
import ./storm { Storm }

// Few journeys take more ticks than this.
const long_life = 2_000

pub type Swarm { pub readonly storm: Storm, pub readonly specks: List<Speck>, next_seed: Int }
  // Each is still in the air, and living its life again gives the very same speck.
  claim every speck in @specks { speck.fate is none and is_retraceable(speck) }
  claim every speck in @specks { speck.storm == @storm }

// A swarm whose specks are of all ages, as if the storm had been going for an hour.
pub fn Swarm.new(storm: Storm, count: Size) -> Swarm {
  claim result.storm == storm

  var specks = List<Speck>(), seed = 0
  while specks.size < count {
    var speck = Speck.born(storm, seed)
    for _ in 0..scramble(seed, 6) % long_life {
      invariant is_retraceable(speck)

      speck.tick()
    }

    if speck.fate is none { specks.push(speck) }
    seed += 1
  }

  Swarm { storm, specks, next_seed: seed }
}

// When a speck's journey ends, a new droplet takes its place.
pub fn Swarm.tick(edit self) {
  claim @storm == old @storm and @specks.size == old @specks.size
  claim every at, was in old @specks {
    next = after_a_tick(was)
    if next.fate is none { identical(@specks[at], next) } else { @specks[at].ticks == 0 }
  }

  for edit speck in @specks {
    speck.tick()
    if speck.fate is not none {
      speck = Speck.born(@storm, @next_seed)
      @next_seed += 1
    }
  }
}
