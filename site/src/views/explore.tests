import test_tabs
import test_tabs
import test_tabs
import test_tabs
import test_tabs { css, wait }
import ../helpers {
  follow_to_end, hail_tour, news, open_storm, picture, rain_tour, readings, snow_tour,
}

with test_tabs

// How wide each tour's droplets are at the end, and when that is.
const hail_ends: List<Text> = [
  "26 mm wide, 40:24",
  "35 mm wide, 43:46",
  "28 mm wide, 44:10",
  "23 mm wide, 42:44",
  "29 mm wide, 45:36",
]

const rain_ends: List<Text> = ["3.3 mm wide, 27:52", "3.8 mm wide, 20:56", "2.9 mm wide, 28:46"]

const snow_ends: List<Text> = [
  "1.9 mm wide, 20:30",
  "2.4 mm wide, 22:56",
  "1.9 mm wide, 20:36",
  "2.0 mm wide, 21:58",
]

test "the Hail and Rain tours give each of their droplets in turn, and then start over" {
  set_time_limit(2m)
  tab = open_storm()
  for (tour, name, ends) in [
    (hail_tour, "Hailstone", hail_ends),
    (rain_tour, "Raindrop", rain_ends),
  ] {
    for end in ends + ends[..1] {
      expect follow_to_end(tab, tour) == "{name}, {end}"
      tab.click("Find another")
    }
  }
}

test "the Snow tour gives four flakes that are blown away, and then starts over" {
  set_time_limit(2m)
  tab = open_storm()
  for end in snow_ends + snow_ends[..1] {
    expect follow_to_end(tab, snow_tour) == "Snowflake, {end}"
    expect news(tab) == "The wind carried it out of the storm, to come down far away."
    tab.click("Find another")
  }
}

test "the panel reads the air under the pointer" {
  set_time_limit(2m)
  tab = open_storm()

  // This is 6 km up in clear air, where it's 28 − 6 × 7 degrees.
  tab.point_at(picture, 880.0, 469.0)
  expect readings(tab) == ["6.0 km", "−14 °C", "Level", "37% humidity"]
  tab.point_at(picture, 880.0, 100.0)
  expect tab.texts(css(".found li")) == ["Clear air"]
  tab.point_at(picture, 880.0, 720.0)
  expect tab.is_visible("That's solid ground.")
}

test "the panel lists rain only where it can be liquid" {
  set_time_limit(2m)
  tab = open_storm()

  // This is 8.0 km from the west edge.
  tab.point_at(picture, 264.0, 320.0)
  expect readings(tab)[..2] == ["9.8 km", "−39 °C"]
  expect tab.texts(css(".found li")) == ["Ice crystals", "Snow", "Graupel", "Hail"]
  tab.click("Dive in: Hail nursery")
  wait(6s)
  expect readings(tab)[1] == "−22 °C" and tab.texts(css(".found li")).has("Rain")
}

test "the panel doesn't say that there's only vapor where it lists droplets" {
  set_time_limit(2m)
  tab = open_storm()

  // This is the cloud's west edge, 2.5 km up, where there's 0.04 g/m³.
  tab.point_at(picture, 139.0, 606.0)
  expect tab.texts(css(".found li")).has("Droplets")
  expect readings(tab)[3] == "Trace of water"
}
