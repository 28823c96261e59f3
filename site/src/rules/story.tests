import ./census { Census }
import ./speck { aged, finished, meager_winter }
import ./storm { Storm, opening_storm }

test "the story follows a droplet through the storm" {
  var speck = Speck.born(opening_storm, 142), names = List<Text>(), news = List<Text>()
  while speck.fate is none {
    if names.last() != name_of(speck.body) { names.push(name_of(speck.body)) }
    opening = news_of(speck).cut('.').0
    if not news.has(opening) { news.push(opening) }
    speck.tick()
  }

  expect names == ["Cloud droplet", "Raindrop", "Frozen drop", "Graupel", "Raindrop"]
  expect news[..3] == ["Growing", "Supercooled", "Freezing solid"] and news.has("Melting")
}

test "the news of a journey under way is what the next tick does" (storm: Storm, seed: u8) {
  var speck = Speck.born(storm, seed)
  while speck.fate is none {
    (news, width, ice) = (news_of(speck), speck.body.radius(), speck.body.ice.radius)
    speck.tick()
    match news.cut(' ').0 {
      "Growing" | "Growing." => expect speck.body.radius() > width
      "Evaporating." | "Melting." => expect speck.body.radius() < width
      "Freezing" | "Refreezing." => expect speck.body.ice.radius > ice and speck.body.water == 0
      "Supercooled." => expect not speck.body.is_frozen()
      else => expect speck.body.radius() == width
    }
  }
}

test "the news of a landing as rain matches the record" (storm: Storm, seed: u8) {
  speck = finished(seed, storm: storm)
  if speck.fate != :rain { return }
  (news, stages) = (news_of(speck), speck.body.ice.stages)
  is_cold = storm.air(speck.at).temperature <= 0
  expect news.contains("freezing rain") == is_cold
  if is_cold { return }
  expect news.contains("without ever freezing") == stages.is_empty()
  expect news.contains("melted") == (stages.size > 0 and stages.all(it => it.has_melted_away()))
}

test "rain that lands with ice still in it isn't said to have melted" {
  speck = finished(11)
  expect speck.fate == :rain and speck.body.ice.radius > 1_400_000
  expect news_of(speck) == "It landed as rain. The last of its ice is still inside it."
}

test "rain that lands in freezing air is freezing rain" {
  speck = finished(246, storm: Storm { updraft: :weak, water: :moist, season: :winter })
  expect speck.fate == :rain and words.minutes(speck.seconds()) == "24:04"
  expect words.temperature(speck.air().temperature) == "−0.8 °C" and width_of(speck) == "5.0 mm"
  expect news_of(speck).starts_with("It landed as freezing rain")
}

test "snow lands in winter" {
  speck = finished(21, storm: Storm { ..opening_storm, season: :winter })
  expect news_of(speck) == "It landed as snow." and words.minutes(speck.seconds()) == "35:24"
  expect width_of(speck) == "2.6 mm"
}

test "a try that dried up has no width, and one that was blown away has" {
  ends = Census(opening_storm, 300).tally.ends
  for (fate, has_width) in [(Fate.evaporated, false), (Fate.blown_away, true)] {
    ending = ending_of(ends.first_where(it => it.fate == fate) else panic("there's one"))
    expect ending.starts_with(label_of(fate)) and ending.ends_with("wide") == has_width
  }
}

test "refreezing is announced, and is a stage with its own time and place" {
  (seed, minutes, seconds, amount, setting) = each(
    (606, 31, 12, "1.1 mm thick", "31:12 · 4.6 km · 0 °C"),
    (1, 33, 50, "784 µm thick", "33:50 · 4.6 km · −0.1 °C"),
    (2147, 20, 12, "2.3 µm thick", "20:12 · 4.3 km · 0 °C"),
  )
  var speck = aged(seed, minutes, seconds)
  expect news_of(speck).starts_with("Refreezing.")
  speck.tick()
  stage = speck.body.ice.stages.last() else panic("it has ice")
  expect title_of(stage.texture) == "Refrozen meltwater"
  expect amount_of(stage) == amount and setting_of(stage) == setting
  expect speck.body.ice.layers.last()?.texture == :refrozen
}

fn outline_of(stage: Stage) -> Text {
  "{title_of(stage.texture)}, {setting_of(stage).cut_text(" · ").0}"
}

test "an hour's drifting in dry air is no part of a stage" {
  speck = finished(1852)
  expect summary_of(speck)
    == "It's 14 mm wide, the size of a marble, with 5 layers. Another 9 melted away."
  expect speck.body.ice.stages[3..5].map(outline_of)
    == ["Frost, 5:50 to 12:20", "Frost, 76:44 to 76:48"]
}

test "frost that grows again after dry air says that it had paused" {
  speck = finished(2147)
  stages = speck.body.ice.stages
  expect words.minutes(speck.seconds()) == "43:46"
  expect stages[3..5].map(outline_of) == ["Frost, 6:02 to 11:46", "Frost, 13:16 to 13:34"]
  expect stages[3..5].map(amount_of) == ["345 µm thick", "17 µm thick"]
  expect reason_for(stages[3])
    == "It was catching almost no droplets, so it grew slowly from vapor."
  expect reason_for(stages[4]).contains("paused in dry air")
}

test "a hailstone on the ground is measured without its meltwater" {
  (seed, landing, summary) = each(
    (2534, "66:52", "It's 5.0 mm wide, the size of a pea,"),
    (205, "51:36", "It's 9.0 mm wide, the size of a pea,"),
  )
  speck = finished(seed)
  expect speck.fate == :hail and words.minutes(speck.seconds()) == landing
  expect summary_of(speck).starts_with(summary)
}

test "graupel on the ground is measured without its meltwater, and snow with it" {
  (seed, fate, width) = each(
    (32, Fate.graupel, "4.9 mm"),
    (46, Fate.graupel, "4.8 mm"),
    (95, Fate.graupel, "5.0 mm"),
    (61, Fate.hail, "5.0 mm"),
    (2, Fate.snow, "2.0 mm"),
  )
  speck = finished(seed, storm: meager_winter)
  expect speck.fate == fate and width_of(speck) == width
}

test "graupel counts its water right up to the tick before it lands" {
  var speck = Speck.born(meager_winter, 32)
  for _ in 1..finished(32, storm: meager_winter).ticks { speck.tick() }
  expect speck.fate is none and width_of(speck) == "5.1 mm"
}

test "a width counts the water, until the speck has landed as hail or graupel" (
  storm: Storm,
  seed: u16,
) {
  var speck = Speck.born(storm, seed)
  while speck.fate is none {
    expect width_of(speck) == words.length(speck.body.radius() * 0.002)
    speck.tick()
  }

  ice = F64(speck.body.ice.layers.sum(layer => layer.thickness)) / 1e6
  is_solid = speck.fate == :hail or speck.fate == :graupel
  width = words.length(0.002 * if is_solid { ice } else { speck.body.radius() })
  expect width_of(speck) == width
  if speck.fate == :hail { expect summary_of(speck).starts_with("It's {width} wide,") }
}

test "ice under 5 mm that lands in a larger drop is rain, and as wide as that drop" {
  speck = finished(1044)
  expect speck.fate == :rain
    and speck.body.is_frozen()
    and words.minutes(speck.seconds()) == "41:24"
  expect name_of(speck.body) == "Raindrop" and width_of(speck) == "6.3 mm"
}

test "a violent storm makes hail as large as a baseball" {
  (seed, landing, summary) = each(
    (
      281,
      "97:12",
      "It's 70 mm wide, the size of a baseball, with 17 layers. Another 10 melted away.",
    ),
    (1, "76:32", "It's 63 mm wide, the size of a tennis ball,"),
  )
  speck = finished(seed, storm: Storm { updraft: :violent, water: :rich, season: :summer })
  expect speck.fate == :hail and words.minutes(speck.seconds()) == landing
  expect summary_of(speck).starts_with(summary)
}

test "large hail is compared by the width that's shown" {
  (least, smaller, larger) = each(
    (40, "a walnut", "a golf ball"),
    (50, "a golf ball", "a hen's egg"),
    (60, "a hen's egg", "a tennis ball"),
    (70, "a tennis ball", "a baseball"),
  )

  // These radii are a nanometer apart, around the one at which the width is rounded up.
  said = [-1, 0, 1].map(extra => {
    meters = F64(least * 500_000 - 250_000 + extra) / 1e6 * 0.002
    (words.length(meters), likeness(meters))
  })

  expect said[0] == ("{least - 1} mm", smaller) and said[2] == ("{least} mm", larger)
  expect said[1] == said[0] or said[1] == said[2]
}
