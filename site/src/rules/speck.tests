import ./ice { Stage, Texture }
import ./story
import ./words

import ./storm { Storm, opening_storm }

// A journey that took longer than this would have a visitor waiting for good.
const most_ticks = 10_000

pub const meager_winter = Storm { updraft: :weak, water: :lean, season: :winter }

pub fn finished(seed: Int, storm: Storm = opening_storm) -> Speck {
  var speck = Speck.born(storm, seed)
  while speck.fate is none and speck.ticks < most_ticks { speck.tick() }
  speck
}

test "every droplet starts in cloud, and its journey ends" (storm: Storm, seed: u32) {
  expect Speck.born(storm, seed).air().is_saturated()
  expect finished(seed, storm: storm).fate is not none
}

test "a droplet is born the same in every storm, and meets the same gusts" (
  storm: Storm,
  seed: u32,
) {
  (here, usual) = (Speck.born(storm, seed), Speck.born(opening_storm, seed))
  expect here.at == usual.at and here.body == usual.body
  gusts = [here, usual].map(speck => speck.velocity() - speck.storm.wind(speck.at))
  expect (gusts[0] - gusts[1]).length() < 1e-9
}

test "the storm makes hail, rain and anvil snow, and its hail is of a believable size" {
  specks = List.filled_by(200, seed => finished(seed))
  for fate in [Fate.hail, :rain, :blown_away] {
    expect specks.count(speck => speck.fate == fate) >= 30
  }

  largest = specks.map(speck => speck.body.ice.radius).max() else 0
  expect 12_000_000 < largest < 30_000_000
}

test "every stage began and ended in freezing air, after the one before" (storm: Storm, seed: u8) {
  var latest = -1
  for stage in finished(seed, storm: storm).body.ice.stages {
    expect stage.from.temperature <= 0 and stage.to.temperature <= 0
    expect latest < stage.from.second <= stage.to.second
    latest = stage.to.second
  }
}

fn aged(seed: Int, minutes: Int, seconds: Int) -> Speck {
  var speck = Speck.born(opening_storm, seed)
  for _ in 0..(minutes * 60 + seconds) / tick_seconds { speck.tick() }
  speck
}

test "a half-melted speck that's lifted back into the cold keeps its width, as ice" {
  (seed, minutes, seconds, width) = each(
    (606, 31, 12, "2.3 mm"),
    (1, 33, 50, "1.8 mm"),
    // The ice that's left in this one is nearly all frost.
    (3719, 36, 36, "990 µm"),
  )
  var speck = aged(seed, minutes, seconds)
  expect story.name_of(speck.body) == "Raindrop" and story.width_of(speck) == width
  speck.tick()
  expect story.width_of(speck) == width and speck.body.water == 0
  expect story.name_of(speck.body) is not "Ice crystal" | "Snowflake"
}

test "refreezing is announced, and is a stage with its own time and place" {
  (seed, minutes, seconds, amount, setting) = each(
    (606, 31, 12, "1.1 mm thick", "31:12 · 4.6 km · 0 °C"),
    (1, 33, 50, "784 µm thick", "33:50 · 4.6 km · −0.1 °C"),
    (2147, 20, 12, "2.3 µm thick", "20:12 · 4.3 km · 0 °C"),
  )
  var speck = aged(seed, minutes, seconds)
  expect story.news_of(speck).starts_with("Refreezing.")
  speck.tick()
  stage = speck.body.ice.stages.last() else panic("it has ice")
  expect story.title_of(stage.texture) == "Refrozen meltwater"
  expect story.amount_of(stage) == amount and story.setting_of(stage) == setting
  expect speck.body.ice.layers.last()?.texture == :refrozen
}

// Grows ice to this radius, and drops it from just above the ground, into a downward gust.
fn dropped(texture: Texture, radius: Int) -> Speck {
  cold = Air { temperature: -200, humidity: 100, water: if texture == :frost { 0 } else { 1000 } }
  var body = Body(10_000, -100)
  while body.ice.radius < radius { body.weather(cold, 0, 0) }
  var speck = Speck(opening_storm, 1, Point { x: 7_000.0, y: 0.001 }, body)
  while speck.fate is none and speck.ticks < 5 { speck.tick() }
  speck
}

test "ice lands as what it is, and only as hail if it's solid and 5 mm wide" {
  (texture, radius, fate, news) = each(
    (Texture.cloudy, 2_700_000, Fate.hail, "It landed as hail."),
    (Texture.cloudy, 2_450_000, Fate.graupel, "It landed as graupel,"),
    (Texture.frost, 1_000_000, Fate.snow, "It landed as snow."),
    (Texture.frost, 2_700_000, Fate.snow, "It landed as snow."),
    (Texture.cloudy, 100_000, Fate.rain, "It landed as rain."),
  )
  speck = dropped(texture, radius)
  expect speck.fate == fate and story.news_of(speck).starts_with(news)
}

test "ice that's exactly 5 mm wide is hail" {
  for (radius, fate) in [(2_500_000, Fate.hail), (2_499_999, Fate.graupel)] {
    var body = Body(radius, -100)
    body.weather(Air { temperature: -200, humidity: 100, water: 0 }, 0, 0)
    expect fate_of(body, Point { x: 7_000.0 }) == fate
  }
}

test "rain that lands with ice still in it isn't said to have melted" {
  speck = finished(11)
  expect speck.fate == :rain and speck.body.ice.radius > 1_400_000
  expect story.news_of(speck) == "It landed as rain. The last of its ice is still inside it."
}

test "the news of a journey under way is what the next tick does" (storm: Storm, seed: u8) {
  var speck = Speck.born(storm, seed)
  while speck.fate is none {
    (news, width, ice) = (story.news_of(speck), speck.body.radius(), speck.body.ice.radius)
    speck.tick()
    match news.cut(' ').0 {
      "Growing" | "Growing." => expect speck.body.radius() > width
      "Evaporating." | "Melting." => expect speck.body.radius() < width
      "Freezing" | "Refreezing." => expect speck.body.ice.radius > ice and speck.body.water == 0
      "Supercooled." => expect not speck.body.is_frozen()
      else => expect speck.body.radius() == width
    }
  }
}

test "the news of a landing as rain matches the record" (storm: Storm, seed: u8) {
  speck = finished(seed, storm: storm)
  if speck.fate != :rain { return }
  (news, stages) = (story.news_of(speck), speck.body.ice.stages)
  is_cold = storm.air(speck.at).temperature <= 0
  expect news.contains("freezing rain") == is_cold
  if is_cold { return }
  expect news.contains("without ever freezing") == stages.is_empty()
  expect news.contains("melted") == (stages.size > 0 and stages.all(it => it.has_melted_away()))
}

// Mixes where these droplets are at every tick, to the meter, with how much ice and water they
// have.
fn fingerprint(droplets: Int) -> Int {
  var mixed = 0
  for seed in 0..droplets {
    var speck = Speck.born(opening_storm, seed)
    while speck.fate is none {
      speck.tick()
      east = speck.at.x.round().to_int_clamped()
      for part in [east, speck.height(), speck.body.ice.radius, speck.body.water] {
        mixed = scramble(mixed, part)
      }
    }
  }

  mixed
}

// The tours are chosen by number, so only a change to the physics should change this.
test "the droplets keep to their known paths, with the same ice and water" {
  expect fingerprint(200) == 315_704_890
}

fn outline_of(stage: Stage) -> Text {
  "{story.title_of(stage.texture)}, {story.setting_of(stage).cut_text(" · ").0}"
}

test "an hour's drifting in dry air is no part of a stage" {
  speck = finished(1852)
  expect story.summary_of(speck)
    == "It's 14 mm wide, the size of a marble, with 5 layers. Another 9 melted away."
  expect speck.body.ice.stages[3..5].map(outline_of)
    == ["Frost, 5:50 to 12:20", "Frost, 76:44 to 76:48"]
}

test "frost that grows again after dry air says that it had paused" {
  speck = finished(2147)
  stages = speck.body.ice.stages
  expect words.minutes(speck.seconds()) == "43:46"
  expect stages[3..5].map(outline_of) == ["Frost, 6:02 to 11:46", "Frost, 13:16 to 13:34"]
  expect stages[3..5].map(story.amount_of) == ["345 µm thick", "17 µm thick"]
  expect story.reason_for(stages[3])
    == "It was catching almost no droplets, so it grew slowly from vapor."
  expect story.reason_for(stages[4]).contains("paused in dry air")
}

test "a hailstone on the ground is measured without its meltwater" {
  (seed, landing, summary) = each(
    (2534, "66:52", "It's 5.0 mm wide, the size of a pea,"),
    (205, "51:36", "It's 9.0 mm wide, the size of a pea,"),
  )
  speck = finished(seed)
  expect speck.fate == :hail and words.minutes(speck.seconds()) == landing
  expect story.summary_of(speck).starts_with(summary)
}

test "graupel on the ground is measured without its meltwater too, and snow with it" {
  (seed, fate, width) = each(
    (32, Fate.graupel, "4.9 mm"),
    (46, Fate.graupel, "4.8 mm"),
    (95, Fate.graupel, "5.0 mm"),
    (61, Fate.hail, "5.0 mm"),
    (2, Fate.snow, "2.0 mm"),
  )
  speck = finished(seed, storm: meager_winter)
  expect speck.fate == fate and story.width_of(speck) == width
}

test "graupel counts its water right up to the tick before it lands" {
  var speck = Speck.born(meager_winter, 32)
  for _ in 1..finished(32, storm: meager_winter).ticks { speck.tick() }
  expect speck.fate is none and story.width_of(speck) == "5.1 mm"
}

test "a width counts the water, until the speck has landed as hail or graupel" (
  storm: Storm,
  seed: u16,
) {
  var speck = Speck.born(storm, seed)
  while speck.fate is none {
    expect story.width_of(speck) == words.length(speck.body.radius() * 0.002)
    speck.tick()
  }

  ice = F64(speck.body.ice.layers.sum(layer => layer.thickness)) / 1e6
  is_solid = speck.fate == :hail or speck.fate == :graupel
  width = words.length(0.002 * if is_solid { ice } else { speck.body.radius() })
  expect story.width_of(speck) == width
  if speck.fate == :hail {
    expect story.summary_of(speck).starts_with("It's {width} wide,")
  }
}

test "ice under 5 mm that lands in a larger drop is rain, and as wide as that drop" {
  speck = finished(1044)
  expect speck.fate == :rain
    and speck.body.is_frozen()
    and words.minutes(speck.seconds()) == "41:24"
  expect story.name_of(speck.body) == "Raindrop" and story.width_of(speck) == "6.3 mm"
}

test "rain that lands in freezing air is freezing rain" {
  speck = finished(246, storm: Storm { updraft: :weak, water: :moist, season: :winter })
  expect speck.fate == :rain and words.minutes(speck.seconds()) == "24:04"
  expect words.temperature(speck.air().temperature) == "−0.8 °C"
    and story.width_of(speck) == "5.0 mm"
  expect story.news_of(speck).starts_with("It landed as freezing rain")
}

test "snow lands in winter" {
  speck = finished(21, storm: Storm { ..opening_storm, season: :winter })
  expect story.news_of(speck) == "It landed as snow." and words.minutes(speck.seconds()) == "35:24"
  expect story.width_of(speck) == "2.6 mm"
}

test "a violent storm makes hail as large as a baseball" {
  (seed, landing, summary) = each(
    (
      281,
      "97:12",
      "It's 70 mm wide, the size of a baseball, with 17 layers. Another 10 melted away.",
    ),
    (1, "76:32", "It's 63 mm wide, the size of a tennis ball,"),
  )
  speck = finished(seed, storm: Storm { updraft: :violent, water: :rich, season: :summer })
  expect speck.fate == :hail and words.minutes(speck.seconds()) == landing
  expect story.summary_of(speck).starts_with(summary)
}
