import ./census { Census }
import ./storm { Storm }

fn end_of(tour: Tour, tally: Tally, turn: Size) -> Speck {
  var journey = tour.journey(tally, turn) else panic("it has a droplet to offer")
  journey.travel(5_000)
  journey.speck
}

test "each of the opening storm's tours has droplets that become what its button says" {
  for tour in Tour.all {
    speck = end_of(tour, Tally(opening_storm), each(0..5))
    expect (speck.fate, speck.body.form()) == match tour {
      :hail => (some(:hail), :hail)
      :rain => (some(:rain), :raindrop)
      :snow => (some(:blown_away), :snow)
    }
  }
}

test "the opening storm's tours take no notice of the tally" {
  expect Tour.hail.seeds(Census(opening_storm, 20).tally)[0] == 2755
}

test "another storm's tour goes through its tally in order, and comes round again" {
  set_time_limit(2m)
  tally = Census(Storm { updraft: :violent, water: :rich, season: :summer }, 300).tally
  expect [0, 1, 35, 36].map(turn => end_of(:hail, tally, turn).seed) == [1, 8, 1, 8]

  // No snow lands, and 10 of the 196 that are blown away aren't snow.
  expect Tour.snow.seeds(tally).size == 186
}

test "snow that lands is offered before any that's blown away, and there may be neither" {
  set_time_limit(2m)
  seeds = Tour.snow.seeds(Census(Storm { ..opening_storm, season: :winter }, 300).tally)
  expect seeds[0] == 21 and seeds.size == 28
  expect Tour.snow.journey(Census(Storm { ..opening_storm, updraft: :weak }, 300).tally, 0) is none
}

test "a tour's droplet ends just as it was tallied" (storm: Storm, tour: Tour, turn: u8) {
  set_time_limit(2m)
  tally = Census(storm, 12).tally
  if storm == opening_storm or tour.seeds(tally).is_empty() { return }
  speck = end_of(tour, tally, turn)
  expect speck == tally.ends[speck.seed]
  expect speck.fate == tour.fate or (tour == :snow and speck.body.form() == :snow)
}
