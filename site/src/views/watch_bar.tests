// "Watch it grow", from the cut stone back into the journey.
import test_tabs { BrowserTab, css, wait }
import ../helpers {
  borrowed_note, cut_stone, followed, hail_tour, is_hail_yellow, land_and_cut, line_through,
  map_colors, map_pixels, meet_nursery_stone, moment, nursery_stones_places, open_storm, picture,
  readings, row, small_map, tries, try_again, try_in, watch,
}
import ../rules/journey { Journey }
import ../rules/storm { opening_storm }

with test_tabs

fn watch_stage(tab: BrowserTab, number: Int) {
  tab.click(row(number))
  tab.click(watch)
  wait(1s)
  expect tab.count(css("dialog")) == 0 and tab.is_visible("Play")
}

// How much ice each stage in the panel has, from the first on.
fn amounts(tab: BrowserTab) -> List<Text> { tab.texts(css("#panel .amount")).reversed() }

// Whether the small map has a hailstone's trail where the first stone is at this second.
fn has_trail_at(tab: BrowserTab, second: Int) -> Bool {
  at = Journey.retraced(opening_storm, 2755, second / 2).speck.at
  is_hail_yellow(map_colors(tab, small_map, [at])[0])
}

test "stage 7 is watched from just before it begins, and the stone lands as before" {
  set_time_limit(2m)
  tab = cut_stone(1)
  tab.resize(1280, 800, pixel_ratio: 2.0)
  expect tab.is_disabled(watch) and tab.is_visible("Choose a ring or a stage.")
  watch_stage(tab, 7)
  expect moment(tab) == "Hailstone, 7.5 mm wide, 22:40"
    and readings(tab)[..2] == ["8.2 km", "−26 °C"]
  expect tab.texts(css("#panel .swatch")) == ["6", "5", "4", "3", "2", "1"]
  expect not tab.is_visible("Cut it open") and not tab.is_visible(try_again)
  expect tab.is_disabled("Close-up") and tab.is_visible("Locked on. Let go to move around.")
  expect [1_500, 2_300].map(second => has_trail_at(tab, second)) == [false, false]

  tab.click("Play")
  var thickness = 0
  for _ in 0..2 {
    wait(1s)
    (number, unit) = amounts(tab)[6].cut(' ')
    thicker = number.to_int() else panic("it's in whole micrometers")
    expect thicker > thickness and unit == "µm thick" and amounts(tab).size == 7
    thickness = thicker
  }

  tab.click("Skip to the end")
  wait(1s)
  expect moment(tab) == "Hailstone, 26 mm wide, 40:24" and tries(tab).is_empty()
  expect [1_500, 2_300].map(second => has_trail_at(tab, second)) == [true, true]
  expect tab.is_visible(try_again)
  tab.click("Cut it open")
  expect tab.is_visible(
    "It's 26 mm wide, the size of a cherry, with 8 layers. Another 2 melted away."
  )
}

test "the first stage goes back to a droplet, and one that melted away to before any had melted" {
  set_time_limit(2m)
  tab = cut_stone(1)
  watch_stage(tab, 1)
  expect moment(tab) == "Cloud droplet, 397 µm wide, 3:36"
    and readings(tab)[..2] == ["5.8 km", "−8 °C"]
  expect tab.is_visible("Freezing solid.") and amounts(tab).is_empty()

  land_and_cut(tab)
  expect tab.texts(css(".record .amount"))[7..] == ["6.8 mm left", "melted away", "melted away"]
  watch_stage(tab, 10)
  expect moment(tab) == "Hailstone, 28 mm wide, 37:18"
  expect amounts(tab)[7..] == ["6.9 mm thick", "846 µm thick"]
  expect amounts(tab).all(amount => amount.ends_with("thick"))
}

test "the widest stone goes back to wet graupel and then to a snowflake, and lands the same" {
  set_time_limit(2m)
  tab = open_storm()
  tab.click("Follow the widest")
  land_and_cut(tab)
  watch_stage(tab, 9)
  expect moment(tab) == "Graupel, 1.6 mm wide, 46:40" and readings(tab)[..2] == ["4.3 km", "0 °C"]
  expect amounts(tab)[7..] == ["8.4 µm left"] and tab.has_text(css(".news"), "its meltwater")
  tab.click("Skip to the end")
  expect moment(tab) == "Hailstone, 37 mm wide, 79:12"

  tab.click("Cut it open")
  watch_stage(tab, 6)
  expect moment(tab) == "Snowflake, 1.2 mm wide, 39:56" and amounts(tab).size == 5
  tab.click("Skip to the end")
  expect moment(tab) == "Hailstone, 37 mm wide, 79:12"
}

test "going back isn't another try" {
  set_time_limit(2m)
  tab = open_storm()
  tab.click(hail_tour)
  tab.click("Skip to the end")
  try_in(tab, "Violent, Moist, Summer")
  land_and_cut(tab)
  both: List<Text> = [
    "Strong, Moist, Summer Hail at 40:24, 26 mm wide",
    "Violent, Moist, Summer Hail at 100:42, 57 mm wide",
  ]

  watch_stage(tab, 34)
  expect moment(tab) == "Hailstone, 42 mm wide, 93:36"
    and readings(tab)[..2] == ["7.9 km", "−24 °C"]
  expect tries(tab) == both
  tab.click("Skip to the end")
  expect tries(tab) == both
}

test "a borrowed past that's gone back into is still dashed, and still said to be borrowed" {
  set_time_limit(2m)
  tab = open_storm()
  tab.resize(1280, 800, pixel_ratio: 2.0)
  meet_nursery_stone(tab)
  tab.click("Skip to the end")
  landed = (moment(tab), amounts(tab))
  tab.click("Cut it open")

  // The tenth stage begins at 61:44, and it was met at 66:56.
  watch_stage(tab, 10)
  (before, after) = nursery_stones_places()
  expect moment(tab).ends_with("61:44") and amounts(tab).size == 9 and tab.is_visible(borrowed_note)
  expect line_through(tab, small_map, map_pixels(tab, small_map, before[..20])) == :dashed
  expect line_through(tab, small_map, map_pixels(tab, small_map, after)) == :missing

  // That's long enough to play through the meeting.
  tab.press_in(picture, "space")
  wait(10s)
  expect amounts(tab).size == 11
  tab.click("Skip to the end")
  expect (moment(tab), amounts(tab)) == landed and not tab.is_visible(try_again)
}

test "a double click on Watch it grow doesn't reach what's behind it" {
  set_time_limit(2m)
  tab = cut_stone(1)

  // On a small phone, that's "Let go".
  tab.resize(360, 640)
  tab.click(row(4))
  button = tab.bounding_box(watch)
  tab.double_click(watch)
  wait(1s)
  expect tab.count(css("#around")) == 1 and moment(tab) == "Graupel, 1.1 mm wide, 6:22"
  expect tab.bounding_box("Let go").overlaps(button) and tab.is_visible("Play")
  tab.click("Let go")
  expect followed(tab).is_empty()
}
