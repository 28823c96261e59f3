// "Try it in another storm", and the list of tries.
import test_tabs { css, wait }
import ../helpers {
  change_storm, followed, hail_tour, news, open_at, open_storm, picture, storm_name, take_hail_tour,
  tally, tries, try_again, try_in,
}

with test_tabs

const four_tries: List<Text> = [
  "Strong, Moist, Summer Hail at 40:24, 26 mm wide",
  "Weak, Moist, Summer Rain at 18:00, 3.3 mm wide",
  "Weak, Moist, Winter Graupel at 18:04, 4.4 mm wide",
  "Violent, Moist, Summer Hail at 100:42, 57 mm wide",
]

test "one droplet is tried in four storms, and each is listed once" {
  set_time_limit(3m)
  tab = open_storm()
  tab.click(hail_tour)
  expect not tab.is_visible(try_again) and not tab.is_visible("Change the storm")
  tab.click("Skip to the end")
  tab.click("Pause")
  expect tries(tab).is_empty()

  try_in(tab, "Weak, Moist, Summer")
  expect tab.is_visible("Around it, 0:00 into its life") and tab.is_visible("Pause")
  expect storm_name(tab) == ["Weak, Moist, Summer"] and tries(tab) == four_tries[..1]
  expect not tab.is_visible(try_again)
  wait(1s)
  tab.click("Skip to the end")
  expect tab.is_visible("It landed as rain, without ever freezing.")
  try_in(tab, "Weak, Moist, Winter")
  tab.click("Skip to the end")
  expect followed(tab) == ["Graupel", "4.4 mm wide"] and not tab.is_visible("Cut it open")
  try_in(tab, "Violent, Moist, Summer")
  tab.click("Skip to the end")
  expect tries(tab) == four_tries

  try_in(tab, "Strong, Moist, Summer")
  tab.click("Skip to the end")
  expect followed(tab) == ["Hailstone", "26 mm wide"] and tries(tab) == four_tries
  expect tab.is_visible("Around it, 40:24 into its life")

  // The storm has changed since the first tour, so that starts over, and has no list.
  tab.click("Find another")
  tab.click(hail_tour)
  tab.click("Skip to the end")
  expect followed(tab) == ["Hailstone", "26 mm wide"] and tries(tab).is_empty()
}

test "graupel that's too small to count as hail is shown as under 5 mm, in the panel and the list" {
  set_time_limit(2m)
  tab = open_storm()
  change_storm(tab, "Violent, Rich, Spring")
  take_hail_tour(tab, 6)
  tab.click("Skip to the end")
  try_in(tab, "Weak, Lean, Winter")
  tab.click("Skip to the end")
  expect tab.is_visible("It landed as graupel, which is too small to count as hail.")
  expect followed(tab) == ["Graupel", "4.9 mm wide"]
  expect tries(tab) == [
    "Violent, Rich, Spring Hail at 78:06, 50 mm wide",
    "Weak, Lean, Winter Graupel at 25:50, 4.9 mm wide",
  ]

  tab.click("Find another")
  wait(1s)
  expect tally(tab).starts_with("129 99 20 ")
}

test "a try that dries up is vapor with no width, and can be tried again but not cut open" {
  set_time_limit(2m)
  tab = open_storm()
  change_storm(tab, "Strong, Rich, Winter")
  take_hail_tour(tab, 4)
  tab.click("Skip to the end")
  try_in(tab, "Weak, Moist, Summer")
  tab.click("Skip to the end")
  expect followed(tab) == ["Water vapor"]
  expect news(tab) == "It dried up in the open air, and is vapor again."
  expect tries(tab)
    == ["Strong, Rich, Winter Hail at 59:12, 13 mm wide", "Weak, Moist, Summer Dried up at 2:30"]
  expect tab.is_enabled(try_again) and not tab.is_visible("Cut it open")
}

test "a speck of the wide view can be tried again" {
  set_time_limit(2m)
  tab = open_storm()
  change_storm(tab, "Violent, Rich, Summer")
  tab.press_in(picture, "enter")
  tab.click("Skip to the end")
  expect tab.is_visible(try_again)
}

test "another try works from the keyboard, and letting go keeps its storm" {
  set_time_limit(2m)
  tab = open_storm()
  tab.press_in(hail_tour, "enter")
  tab.press_in("Skip to the end", "enter")

  // Escape only backs out, and keeps the stone.
  tab.press_in(try_again, "enter")
  tab.press("escape")
  expect tab.is_focused(try_again) and followed(tab) == ["Hailstone", "26 mm wide"]
  for key in ["enter", "left", "enter"] { tab.press(key) }
  wait(1s)
  tab.press("tab")
  expect tab.is_focused("Skip to the end") and tries(tab) == four_tries[..1]
  tab.press("escape")
  expect storm_name(tab) == ["Weak, Moist, Summer"] and tally(tab) == "36 0 0 248 16 0"
}

test "another try works on a phone" {
  set_time_limit(2m)
  tab = open_at(390, 780, has_touch: true)
  for target in [
    hail_tour,
    "Skip to the end",
    try_again,
    "Weak",
    "Start it there",
    "Skip to the end",
  ] {
    tab.tap(target)
    wait(1s)
  }

  expect tries(tab) == four_tries[..2] and not tab.overflows_horizontally(css("html, #panel"))
}
