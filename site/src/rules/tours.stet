// Droplets whose journeys are known to be worth following. They get no special treatment.
import ./journey { Journey }
import ./speck { Fate, Speck }
import ./storm { opening_storm }
import ./tally { Tally }

pub table Tour | label: Str | fate: Fate {
  hail         | "Hail"     | :hail
  rain         | "Rain"     | :rain
  snow         | "Snow"     | :snow
}

// The opening storm's droplets were picked by hand. Any other storm's come from its tally.
pub fn Tour.seeds(self, tally: Tally) -> List<Int> {
  // Those are just the ones that end its way, lowest number first.
  claim if tally.storm != opening_storm {
    result == tally.ends.filter(speck => suits(self, speck, tally)).map(speck => speck.seed)
  }

  if tally.storm == opening_storm {
    return match self {
      :hail => [2755, 2147, 1715, 450, 1430]
      :rain => [142, 24, 204]
      :snow => [4, 0, 16, 22]
    }
  }

  if self == :snow and tally.count(:snow) == 0 {
    return tally.seeds_where(speck => speck.fate == :blown_away and speck.body.form() == :snow)
  }

  tally.seeds_where(speck => speck.fate == @fate)
}

spec fn suits(tour: Tour, speck: Speck, tally: Tally) -> Bool {
  match tour {
    :hail => speck.fate == :hail
    :rain => speck.fate == :rain
    :snow if tally.ends.any(other => other.fate == :snow) => speck.fate == :snow
    :snow => speck.fate == :blown_away and speck.body.form() == :snow
  }
}

// Each turn gives another droplet, until they come round again.
pub fn Tour.journey(self, tally: Tally, turn: Size) -> Journey? {
  spec offered = @seeds(tally)
  claim (result is none) == offered.is_empty()
  claim if result is some(found) {
    identical(found.start, Speck.born(tally.storm, offered[turn % offered.size]))
      and found.is_from_base
  }

  seeds = @seeds(tally)
  if seeds.is_empty() { return none }
  Journey.from_birth(tally.storm, seeds[turn % seeds.size])
}
