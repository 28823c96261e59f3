import ./speck { Speck, finished, meager_winter }
import ./storm { Storm, opening_storm }
import ./story
import ./words

test "melting graupel turns to rain, and never passes for snow on the way" {
  var body = Body(1_000_000, -100)
  body.spend(10, cold_flank)
  while body.is_frozen() {
    body.spend(1, warm_cloud)
    expect body.form() is :graupel | :raindrop
  }
}

test "hail that has melted down to its frost isn't snow until it grows more" {
  var body = Body(20_000, -380)
  while body.ice.radius < 4_000_000 { body.spend(1, anvil) }
  while body.form() == :snow { body.spend(1, wet_core) }
  while body.textures().last() != :frost {
    body.spend(1, warm_cloud)
    expect body.form() == :hail
  }

  // It refreezes, drifts and grows cloudy ice, and is mostly frost all the while.
  for air in [anvil, Air { ..anvil, humidity: 60 }, cold_flank] {
    body.spend(1, air)
    expect body.form() == :hail and body.is_frosty()
  }

  body.spend(1, anvil)
  expect body.form() == :snow
}

// Each name that this droplet takes, and when.
fn names_of(seed: Int, storm: Storm = opening_storm) -> List<Text> {
  var speck = Speck.born(storm, seed), names = List<Text>()
  while speck.fate is none {
    before = copy speck.body
    speck.tick()
    name = story.name_of(speck.body)
    if name != story.name_of(before) { names.push("{words.minutes(speck.seconds())} {name}") }
  }

  names
}

test "graupel with frost inside it stays graupel as it melts" {
  expect names_of(62)[3..] == ["27:16 Graupel", "31:10 Raindrop"]
  speck = finished(62)
  expect speck.fate == :rain and words.minutes(speck.seconds()) == "33:36"
  expect story.width_of(speck) == "1.4 mm"
}

test "graupel turns into snow as it grows frost" {
  expect names_of(55)[2..6]
    == ["4:50 Graupel", "10:54 Snowflake", "32:20 Graupel", "34:50 Raindrop"]
}

test "a large snowflake that melts until it's no longer snow is a hailstone" {
  names = names_of(852, storm: meager_winter)
  at = names.find("61:10 Hailstone") else panic("it has that name then")
  expect names[at - 1].ends_with("Snowflake")
}
