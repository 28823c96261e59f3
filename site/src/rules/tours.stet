// Droplets whose journeys are known to be worth following. They get no special treatment.
import ./journey { Journey }
import ./speck { Speck }
import ./storm { today }

pub table Tour | label: Str {
  hail         | "Hail"
  rain         | "Rain"
  snow         | "Snow"
}

fn Tour.seeds(self) -> List<Int> {
  match self {
    :hail => [2755, 2147, 1715, 450, 1430]
    :rain => [142, 24, 204]
    :snow => [4, 0, 16, 22]
  }
}

// Each turn gives another droplet, until they come round again.
pub fn Tour.journey(self, turn: Size) -> Journey {
  seeds = @seeds()
  Journey(Speck.born(today, seeds[turn % seeds.size]))
}

test "each tour's droplet becomes what its button says" {
  for tour in Tour.all {
    var journey = tour.journey(each(0..5))
    journey.travel(5_000)
    expect (journey.speck.fate, journey.speck.body.form()) == match tour {
      :hail => (some(:hail), :hail)
      :rain => (some(:rain), :raindrop)
      :snow => (some(:blown_away), :snow)
    }
  }
}
