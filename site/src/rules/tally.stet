// How the first droplets of one storm end.
import ./journey { Journey }
import ./speck { Fate, Speck, is_retraceable, stays_ended }
import ./storm { Storm }

// `ends` has each droplet as it was when its journey ended, from droplet 0 on.
pub type Tally { pub readonly storm: Storm, pub readonly ends: List<Speck> = [] }
  claim every seed, speck in @ends {
    speck.storm == @storm
      and speck.seed == seed
      and speck.fate is not none
      and is_retraceable(speck)
  }

pub fn Tally.new(storm: Storm) -> Tally { Tally { storm } }

pub fn Tally.add(edit self, take speck: Speck) {
  proved require speck.storm == @storm and speck.seed == @ends.size
  proved require speck.fate is not none and is_retraceable(speck)

  @ends.push(speck)
}

// A tallied droplet that's followed from its birth ends just as it was tallied.
pub proof fn ends_as_tallied(tally: Tally, seed: Size, journey: Journey) {
  require seed < tally.ends.size, journey.is_over()
  require identical(journey.start, Speck.born(tally.storm, seed)), journey.is_from_base
  claim identical(journey.speck, tally.ends[seed])

  if journey.speck.ticks <= tally.ends[seed].ticks {
    stays_ended(journey.start, journey.speck.ticks, tally.ends[seed].ticks)
  }
}

pub fn Tally.count(self, fate: Fate) -> Int { @ends.count(speck => speck.fate == fate) }

pub fn Tally.seeds_where(self, is_wanted: fn(Speck) -> Bool) -> List<Int> {
  @ends.filter_map(speck => if is_wanted(speck) { some(speck.seed) } else { none })
}

// The number of the droplet that becomes the widest hailstone.
pub fn Tally.widest(self) -> Size? {
  claim (result is none) == every speck in @ends { speck.fate != :hail }

  // No other is wider, and a tie goes to the lowest number.
  claim if result is some(best) {
    best < @ends.size and @ends[best].fate == :hail and every seed, speck in @ends {
      gap = @ends[best].body.ice.radius - speck.body.ice.radius
      if speck.fate == :hail { gap > 0 or (gap == 0 and best <= seed) }
    }
  }

  var widest: Size? = none, radius = 0
  for seed, speck in @ends {
    invariant radius == (widest.map(best => @ends[best].body.ice.radius) else 0)
    invariant if widest is some(best) { best < seed and @ends[best].fate == :hail }
    invariant every at in 0..seed {
      gap = radius - @ends[at].body.ice.radius
      if @ends[at].fate == :hail {
        widest is some(best) and (gap > 0 or (gap == 0 and best <= at))
      }
    }

    if speck.fate == :hail and speck.body.ice.radius > radius {
      widest = seed
      radius = speck.body.ice.radius
    }
  }

  widest
}
