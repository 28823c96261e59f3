// What the page says about a speck and its ice.
import ./body { Body, largest_drop }
import ./ice { Stage, Texture }
import ./speck { Fate, Speck }
import ./words

pub fn name_of(body: Body) -> Str {
  if body.is_gone() { return "Water vapor" }
  if body.ice.layers.last()?.texture == :frozen_drop and body.water == 0 { return "Frozen drop" }
  match body.form() {
    :droplet => "Cloud droplet"
    :raindrop => "Raindrop"
    :snow => if body.radius() < 0.25 { "Ice crystal" } else { "Snowflake" }
    :graupel => "Graupel"
    :hail => "Hailstone"
  }
}

pub fn width_of(speck: Speck) -> Text { words.length(meters_across(speck)) }

fn meters_across(speck: Speck) -> F64 { speck.measured_radius() * 0.002 }

pub table label_of(fate: Fate) -> Str {
  :hail       => "Hail"
  :graupel    => "Graupel"
  :snow       => "Snow"
  :rain       => "Rain"
  :evaporated => "Dried up"
  :blown_away => "Blown away"
}

// How and when its journey ended, in a line.
pub fn ending_of(speck: Speck) -> Text {
  fate = speck.fate else panic("only a finished try is listed")
  how = if speck.is_freezing_rain() { "Freezing rain" } else { label_of(fate) }
  ending = "{how} at {words.minutes(speck.seconds())}"
  if fate == :evaporated { ending } else { "{ending}, {width_of(speck)} wide" }
}

// What's happening to it now, or how its journey ended.
pub fn news_of(speck: Speck) -> Text {
  match speck.fate {
    none => happening(speck)
    some(:hail) => "It landed as hail. Its journey is written inside it."
    some(:graupel) => "It landed as graupel, which is too small to count as hail."
    some(:snow) => "It landed as snow."
    some(:rain) if speck.is_freezing_rain() =>
      "It landed as freezing rain, still liquid in air that's cold enough to glaze the ground."
    some(:rain) if speck.body.ice.stages.is_empty() => "It landed as rain, without ever freezing."
    some(:rain) if speck.body.is_frozen() =>
      "It landed as rain. The last of its ice is still inside it."
    some(:rain) => "It landed as rain. It was ice for a while, but melted on the way down."
    some(:evaporated) => "It dried up in the open air, and is vapor again."
    some(:blown_away) => "The wind carried it out of the storm, to come down far away."
  }
}

fn happening(speck: Speck) -> Text {
  if speck.is_unformed() {
    return "Forming. Vapor is about to freeze onto a grain of dust."
  }

  air = speck.air()
  freezing_point = words.temperature(speck.body.freezing_point)
  match speck.body.change_in(air) {
    :gathering if air.temperature < 0 =>
      "Supercooled. It's below zero but still liquid, and won't freeze until {freezing_point}."
    :gathering if speck.body.water == largest_drop =>
      "Full size. A drop can't hold any more, so it sheds all that it gathers."
    :gathering => "Growing. Vapor condenses on it, and it swallows the droplets that it meets."
    :evaporating => "Evaporating. The air outside the cloud is too dry for it."
    :freezing => "Freezing solid."
    :refreezing => "Refreezing. It's back in freezing air, so its meltwater turns to ice around it."
    :icing(:frost) =>
      "Growing frost. It catches few droplets, so vapor builds on it crystal by crystal."
    :icing(:cloudy) =>
      "Growing cloudy ice. It's so cold that droplets freeze as they hit, trapping air."
    :icing(_) =>
      "Growing clear ice. Droplets hit faster than they can freeze, and spread into a glaze."
    :drifting => "Drifting. The air is too cold to melt it and too dry to feed it."
    :melting => "Melting. It's under the freezing level, and is losing its outer layers."
  }
}

pub fn borrowed_note(until: Int) -> Text {
  past = "Its past up to {words.minutes(until)}"
  "{past} is borrowed from a speck like it that passed nearby, and is drawn dashed."
}

pub table title_of(texture: Texture) -> Str {
  :frozen_drop => "Frozen drop"
  :frost       => "Frost"
  :cloudy      => "Cloudy ice"
  :clear       => "Clear ice"
  :refrozen    => "Refrozen meltwater"
}

pub fn amount_of(stage: Stage) -> Text {
  if stage.has_melted_away() { return "melted away" }
  left = words.length(F64(stage.grown - stage.melted) / 1e9)
  if stage.melted == 0 { "{left} thick" } else { "{left} left" }
}

// When and where a stage took place.
pub fn setting_of(stage: Stage) -> Text {
  (from, to) = (stage.from, stage.to)
  times = range(words.minutes(from.second), words.minutes(to.second))
  heights = range(words.height(F64(from.height)), words.height(F64(to.height)))
  "{times} · {heights} · {range(words.temperature(from.temperature), words.temperature(to.temperature))}"
}

// A unit that both ends share is said once.
fn range(from: Str, to: Str) -> Text {
  if from == to { return from }
  (number, unit) = from.cut(' ')
  if unit == to.cut(' ').1 { "{number} to {to}" } else { "{from} to {to}" }
}

pub fn reason_for(stage: Stage) -> Text {
  cause = match stage.texture {
    :frozen_drop =>
      "A drop of water froze solid here, at {words.temperature(stage.from.temperature)}."
    :frost => "It was catching almost no droplets, so it grew slowly from vapor."
    :cloudy => "Droplets froze the moment that they hit, and trapped bubbles of air."
    :clear => "Water came faster than it could freeze, so the air had time to escape."
    :refrozen => "It had begun to melt, and its meltwater froze onto it when it met the cold again."
  }

  pause = if stage.is_resumed { "Growth had paused in dry air. " } else { "" }
  if stage.melted == 0 { return "{pause}{cause}" }
  lost = if stage.has_melted_away() {
    "All {words.length(F64(stage.grown) / 1e9)}"
  } else {
    words.length(F64(stage.melted) / 1e9)
  }

  "{pause}{cause} {lost} of it melted later."
}

pub fn summary_of(speck: Speck) -> Text {
  ice = speck.body.ice
  layers = ice.layers.size.with_noun("layer", "layers")
  made = "It's {width_of(speck)} wide, the size of {likeness(meters_across(speck))}, with {layers}"
  lost = ice.stages.size - ice.layers.size
  if lost == 0 { "{made}." } else { "{made}. Another {lost} melted away." }
}

// Storm spotters report hail by comparisons like these. The width is rounded just as words.length
// rounds it, so that the two agree.
fn likeness(meters: F64) -> Str {
  match (meters / 1e-3).round().to_int_clamped(0, 1_000) {
    0..=9 => "a pea"
    10..=17 => "a marble"
    18..=29 => "a cherry"
    30..=39 => "a walnut"
    40..=49 => "a golf ball"
    50..=59 => "a hen's egg"
    60..=69 => "a tennis ball"
    else => "a baseball"
  }
}
