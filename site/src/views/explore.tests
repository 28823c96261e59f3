import test_tabs
import test_tabs
import test_tabs
import test_tabs
import ../helpers { follow_to_end, hail_tour, news, open_storm, rain_tour, snow_tour }

with test_tabs

// How wide each tour's droplets are at the end, and when that is.
const hail_ends: List<Text> = [
  "26 mm wide, 40:24",
  "35 mm wide, 43:46",
  "28 mm wide, 44:10",
  "23 mm wide, 42:44",
  "29 mm wide, 45:36",
]

const rain_ends: List<Text> = ["3.3 mm wide, 27:52", "3.8 mm wide, 20:56", "2.9 mm wide, 28:46"]

const snow_ends: List<Text> = [
  "1.9 mm wide, 20:30",
  "2.4 mm wide, 22:56",
  "1.9 mm wide, 20:36",
  "2.0 mm wide, 21:58",
]

test "the Hail and Rain tours give each of their droplets in turn, and then start over" {
  set_time_limit(2m)
  tab = open_storm()
  for (tour, name, ends) in [
    (hail_tour, "Hailstone", hail_ends),
    (rain_tour, "Raindrop", rain_ends),
  ] {
    for end in ends + ends[..1] {
      expect follow_to_end(tab, tour) == "{name}, {end}"
      tab.click("Find another")
    }
  }
}

test "the Snow tour gives four flakes that are blown away, and then starts over" {
  set_time_limit(2m)
  tab = open_storm()
  for end in snow_ends + snow_ends[..1] {
    expect follow_to_end(tab, snow_tour) == "Snowflake, {end}"
    expect news(tab) == "The wind carried it out of the storm, to come down far away."
    tab.click("Find another")
  }
}
