import test_tabs { css, wait }
import ../helpers {
  change_storm, click_at, confirm_storm, followed, hail_tour, line_through, map_pixels, moment,
  news, nursery_stones_places, open_at, open_storm, picture, small_map, storm_name, take_hail_tour,
  tally, tries, try_again, try_in,
}
import ../rules/point { Point }
import ../rules/storm { Storm }

with test_tabs

const four_tries: List<Text> = [
  "Strong, Moist, Summer Hail at 40:24, 26 mm wide",
  "Weak, Moist, Summer Rain at 18:00, 3.3 mm wide",
  "Weak, Moist, Winter Graupel at 18:04, 4.4 mm wide",
  "Violent, Moist, Summer Hail at 100:42, 57 mm wide",
]

test "one droplet is tried in four storms, and each is listed once" {
  set_time_limit(3m)
  tab = open_storm()
  tab.click(hail_tour)
  expect not tab.is_visible(try_again) and not tab.is_visible("Change the storm")
  tab.click("Skip to the end")
  tab.click("Pause")
  expect tries(tab).is_empty()

  try_in(tab, "Weak, Moist, Summer")
  expect tab.is_visible("Around it, 0:00 into its life") and tab.is_visible("Pause")
  expect storm_name(tab) == ["Weak, Moist, Summer"] and tries(tab) == four_tries[..1]
  expect not tab.is_visible(try_again)
  wait(1s)
  tab.click("Skip to the end")
  expect tab.is_visible("It landed as rain, without ever freezing.")
  try_in(tab, "Weak, Moist, Winter")
  tab.click("Skip to the end")
  expect followed(tab) == ["Graupel", "4.4 mm wide"] and not tab.is_visible("Cut it open")
  try_in(tab, "Violent, Moist, Summer")
  tab.click("Skip to the end")
  expect tries(tab) == four_tries

  try_in(tab, "Strong, Moist, Summer")
  tab.click("Skip to the end")
  expect followed(tab) == ["Hailstone", "26 mm wide"] and tries(tab) == four_tries
  expect tab.is_visible("Around it, 40:24 into its life")

  // The storm has changed since the first tour, so that starts over, and has no list.
  tab.click("Find another")
  tab.click(hail_tour)
  tab.click("Skip to the end")
  expect followed(tab) == ["Hailstone", "26 mm wide"] and tries(tab).is_empty()
}

test "graupel that's too small to count as hail is shown as under 5 mm, in the panel and the list" {
  set_time_limit(2m)
  tab = open_storm()
  change_storm(tab, "Violent, Rich, Spring")
  take_hail_tour(tab, 6)
  tab.click("Skip to the end")
  try_in(tab, "Weak, Lean, Winter")
  tab.click("Skip to the end")
  expect tab.is_visible("It landed as graupel, which is too small to count as hail.")
  expect followed(tab) == ["Graupel", "4.9 mm wide"]
  expect tries(tab) == [
    "Violent, Rich, Spring Hail at 78:06, 50 mm wide",
    "Weak, Lean, Winter Graupel at 25:50, 4.9 mm wide",
  ]

  tab.click("Find another")
  wait(1s)
  expect tally(tab).starts_with("129 99 20 ")
}

test "a speck of the wide view can be tried again" {
  set_time_limit(2m)
  tab = open_storm()
  change_storm(tab, "Violent, Rich, Summer")
  tab.press_in(picture, "enter")
  tab.click("Skip to the end")
  expect tab.is_visible(try_again)
}

test "a close-up's hailstone borrows a past from its own storm, and can't be tried again" {
  set_time_limit(2m)
  tab = open_storm()
  tab.resize(1280, 800, pixel_ratio: 2.0)
  confirm_storm(tab, "Violent, Rich, Summer")
  tab.click("Dive in: Hail nursery")
  wait(6s)
  tab.click("Pause")
  click_at(tab, picture, Point { x: 634.0, y: 304.0 })
  expect followed(tab)[0] == "Hailstone" and tab.has_text(css("#panel"), "up to 63:28 is borrowed")
  wait(1s)

  violent = Storm { updraft: :violent, water: :rich, season: :summer }
  (before, _) = nursery_stones_places(storm: violent)
  expect line_through(tab, small_map, map_pixels(tab, small_map, before)) == :dashed
  tab.click("Skip to the end")
  expect tab.is_visible("Find another") and not tab.is_visible(try_again)
}

test "another try works from the keyboard, and letting go keeps its storm" {
  set_time_limit(2m)
  tab = open_storm()
  tab.press_in(hail_tour, "enter")
  tab.press_in("Skip to the end", "enter")

  // Escape only backs out, and keeps the stone.
  tab.press_in(try_again, "enter")
  tab.press("escape")
  expect tab.is_focused(try_again) and followed(tab) == ["Hailstone", "26 mm wide"]
  for key in ["enter", "left", "enter"] { tab.press(key) }
  wait(1s)
  tab.press("tab")
  expect tab.is_focused("Skip to the end") and tries(tab) == four_tries[..1]
  tab.press("escape")
  expect storm_name(tab) == ["Weak, Moist, Summer"] and tally(tab) == "36 0 0 248 16 0"
}

test "another try works on a phone" {
  set_time_limit(2m)
  tab = open_at(390, 780, has_touch: true)
  for target in [
    hail_tour,
    "Skip to the end",
    try_again,
    "Weak",
    "Start it there",
    "Skip to the end",
  ] {
    tab.tap(target)
    wait(1s)
  }

  expect tries(tab) == four_tries[..2] and not tab.overflows_horizontally(css("html, #panel"))
}

test "a try that dries up is vapor with no width, and can be tried again but not cut open" {
  set_time_limit(2m)
  tab = open_storm()
  change_storm(tab, "Strong, Rich, Winter")
  take_hail_tour(tab, 4)
  tab.click("Skip to the end")
  try_in(tab, "Weak, Moist, Summer")
  tab.click("Skip to the end")
  expect followed(tab) == ["Water vapor"]
  expect news(tab) == "It dried up in the open air, and is vapor again."
  expect tries(tab)
    == ["Strong, Rich, Winter Hail at 59:12, 13 mm wide", "Weak, Moist, Summer Dried up at 2:30"]
  expect tab.is_enabled(try_again) and not tab.is_visible("Cut it open")
}

test "the news follows a raindrop to its full size, out into dry air and down to the ground" {
  set_time_limit(2m)
  tab = open_storm()
  tab.click(hail_tour)
  tab.click("Skip to the end")
  try_in(tab, "Weak, Rich, Summer")
  tab.click("Fast")
  wait(5s)
  expect moment(tab) == "Raindrop, 5.0 mm wide, 10:00" and news(tab).starts_with("Full size.")
  wait(2s)
  expect moment(tab).ends_with(" 14:00") and news(tab).starts_with("Evaporating.")
  wait(1s)
  expect moment(tab).ends_with(" 15:52")
    and news(tab) == "It landed as rain, without ever freezing."
}

test "graupel drifts unchanged in dry air, and letting go of it there leaves the zoom alone" {
  set_time_limit(2m)
  tab = open_storm()
  tab.click("Fast")
  take_hail_tour(tab, 2)
  for (time, age) in [(6s, "12:00"), (500ms, "13:00")] {
    wait(time)
    expect moment(tab) == "Graupel, 1.9 mm wide, {age}"
    expect news(tab) == "Drifting. The air is too cold to melt it and too dry to feed it."
  }

  tab.click("Pause")
  wait(6s)
  zoom = (tab.value("Zoom"), tab.attribute("Zoom", "aria-valuetext"))
  tab.click("Let go")
  wait(6s)
  expect (tab.value("Zoom"), tab.attribute("Zoom", "aria-valuetext")) == zoom
  expect tab.is_visible("At the crosshair")
}
