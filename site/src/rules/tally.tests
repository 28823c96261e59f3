import ./census { Census }
import ./storm { opening_storm }
import ./story
import ./words

test "hail, graupel, snow, rain, dried up and blown away are counted in each storm" {
  set_time_limit(2m)
  (storm, counts) = each(
    (opening_storm, [71, 0, 0, 127, 1, 101]),
    (Storm { updraft: :violent, water: :rich, season: :summer }, [35, 0, 0, 69, 0, 196]),
    (Storm { ..opening_storm, season: :winter }, [133, 42, 28, 13, 1, 83]),
    (Storm { ..opening_storm, updraft: :weak }, [36, 0, 0, 248, 16, 0]),
  )
  tally = Census(storm, 300).tally
  expect Fate.all.map(fate => tally.count(fate)) == counts
}

test "the widest hailstone is found" {
  set_time_limit(2m)
  (storm, seed, width, landing) = each(
    (opening_storm, 268, "37 mm", "79:12"),
    (Storm { updraft: :violent, water: :rich, season: :summer }, 281, "70 mm", "97:12"),
  )
  tally = Census(storm, 300).tally
  expect tally.widest() == seed and story.width_of(tally.ends[seed]) == width
  expect words.minutes(tally.ends[seed].seconds()) == landing
}

test "with no hail, there's no widest" {
  expect Tally(opening_storm).widest() is none

  // Droplet 0 is blown away as snow.
  expect Census(opening_storm, 1).tally.widest() is none
}
