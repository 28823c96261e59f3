import ./ice { Texture }
import ./storm { Storm, opening_storm }
import ./story

// A journey that took longer than this would have a visitor waiting for good.
const most_ticks = 10_000

pub const meager_winter = Storm { updraft: :weak, water: :lean, season: :winter }

pub fn finished(seed: Int, storm: Storm = opening_storm) -> Speck {
  var speck = Speck.born(storm, seed)
  while speck.fate is none and speck.ticks < most_ticks { speck.tick() }
  speck
}

test "every droplet starts in cloud, and its journey ends" (storm: Storm, seed: u32) {
  expect Speck.born(storm, seed).air().is_saturated()
  expect finished(seed, storm: storm).fate is not none
}

test "a droplet is born the same in every storm, and meets the same gusts" (
  storm: Storm,
  seed: u32,
) {
  (here, usual) = (Speck.born(storm, seed), Speck.born(opening_storm, seed))
  expect here.at == usual.at and here.body == usual.body
  gusts = [here, usual].map(speck => speck.velocity() - speck.storm.wind(speck.at))
  expect (gusts[0] - gusts[1]).length() < 1e-9
}

test "the storm makes hail, rain and anvil snow, and its hail is of a believable size" {
  specks = List.filled_by(200, seed => finished(seed))
  for fate in [Fate.hail, :rain, :blown_away] {
    expect specks.count(speck => speck.fate == fate) >= 30
  }

  largest = specks.map(speck => speck.body.ice.radius).max() else 0
  expect 12_000_000 < largest < 30_000_000
}

test "every stage began and ended in freezing air, after the one before" (storm: Storm, seed: u8) {
  var latest = -1
  for stage in finished(seed, storm: storm).body.ice.stages {
    expect stage.from.temperature <= 0 and stage.to.temperature <= 0
    expect latest < stage.from.second <= stage.to.second
    latest = stage.to.second
  }
}

pub fn aged(seed: Int, minutes: Int, seconds: Int) -> Speck {
  var speck = Speck.born(opening_storm, seed)
  for _ in 0..(minutes * 60 + seconds) / tick_seconds { speck.tick() }
  speck
}

test "a half-melted speck that's lifted back into the cold keeps its width, as ice" {
  (seed, minutes, seconds, width) = each(
    (606, 31, 12, "2.3 mm"),
    (1, 33, 50, "1.8 mm"),
    // The ice that's left in this one is nearly all frost.
    (3719, 36, 36, "990 µm"),
  )
  var speck = aged(seed, minutes, seconds)
  expect story.name_of(speck.body) == "Raindrop" and story.width_of(speck) == width
  speck.tick()
  expect story.width_of(speck) == width and speck.body.water == 0
  expect story.name_of(speck.body) is not "Ice crystal" | "Snowflake"
}

// Grows ice to this radius, and drops it from just above the ground, into a downward gust.
fn dropped(texture: Texture, radius: Int) -> Speck {
  cold = Air { temperature: -200, humidity: 100, water: if texture == :frost { 0 } else { 1000 } }
  var body = Body(10_000, -100)
  while body.ice.radius < radius { body.weather(cold, 0, 0) }
  var speck = Speck(opening_storm, 1, Point { x: 7_000.0, y: 0.001 }, body)
  while speck.fate is none and speck.ticks < 5 { speck.tick() }
  speck
}

test "ice lands as what it is, and only as hail if it's solid and 5 mm wide" {
  (texture, radius, fate, news) = each(
    (Texture.cloudy, 2_700_000, Fate.hail, "It landed as hail."),
    (Texture.cloudy, 2_450_000, Fate.graupel, "It landed as graupel,"),
    (Texture.frost, 1_000_000, Fate.snow, "It landed as snow."),
    (Texture.frost, 2_700_000, Fate.snow, "It landed as snow."),
    (Texture.cloudy, 100_000, Fate.rain, "It landed as rain."),
  )
  speck = dropped(texture, radius)
  expect speck.fate == fate and story.news_of(speck).starts_with(news)
}

test "ice that's exactly 5 mm wide is hail" {
  for (radius, fate) in [(2_500_000, Fate.hail), (2_499_999, Fate.graupel)] {
    var body = Body(radius, -100)
    body.weather(Air { temperature: -200, humidity: 100, water: 0 }, 0, 0)
    expect fate_of(body, Point { x: 7_000.0 }) == fate
  }
}

// Mixes where these droplets are at every tick, to the meter, with how much ice and water they
// have.
fn fingerprint(droplets: Int) -> Int {
  var mixed = 0
  for seed in 0..droplets {
    var speck = Speck.born(opening_storm, seed)
    while speck.fate is none {
      speck.tick()
      east = speck.at.x.round().to_int_clamped()
      for part in [east, speck.height(), speck.body.ice.radius, speck.body.water] {
        mixed = scramble(mixed, part)
      }
    }
  }

  mixed
}

// The tours are chosen by number, so only a change to the physics should change this.
test "the droplets keep to their known paths, with the same ice and water" {
  expect fingerprint(200) == 315_704_890
}
