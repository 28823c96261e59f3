import test_tabs { css, wait }
import ../helpers {
  click_at, confirm_storm, followed, hail_tour, line_through, map_pixels, moment, news,
  nursery_stones_places, open_storm, picture, readings, small_map, take_hail_tour, try_again,
  try_in,
}
import ../rules/point { Point }
import ../rules/storm { Storm }

with test_tabs

test "the news follows a raindrop to its full size, out into dry air and down to the ground" {
  set_time_limit(2m)
  tab = open_storm()
  tab.click(hail_tour)
  tab.click("Skip to the end")
  try_in(tab, "Weak, Rich, Summer")
  tab.click("Fast")
  wait(5s)
  expect moment(tab) == "Raindrop, 5.0 mm wide, 10:00" and news(tab).starts_with("Full size.")
  wait(2s)
  expect moment(tab).ends_with(" 14:00") and news(tab).starts_with("Evaporating.")
  wait(1s)
  expect moment(tab).ends_with(" 15:52")
    and news(tab) == "It landed as rain, without ever freezing."
}

test "graupel drifts unchanged in dry air, and letting go of it there leaves the zoom alone" {
  set_time_limit(2m)
  tab = open_storm()
  tab.click("Fast")
  take_hail_tour(tab, 2)
  for (time, age) in [(6s, "12:00"), (500ms, "13:00")] {
    wait(time)
    expect moment(tab) == "Graupel, 1.9 mm wide, {age}"
    expect news(tab) == "Drifting. The air is too cold to melt it and too dry to feed it."
  }

  tab.click("Pause")
  wait(6s)
  zoom = (tab.value("Zoom"), tab.attribute("Zoom", "aria-valuetext"))
  tab.click("Let go")
  wait(6s)
  expect (tab.value("Zoom"), tab.attribute("Zoom", "aria-valuetext")) == zoom
  expect tab.is_visible("At the crosshair")
}

test "the panel logs the stages as they happen, with the latest first" {
  set_time_limit(2m)
  tab = open_storm()
  tab.click(hail_tour)
  expect tab.is_visible("It has never frozen.")

  // At 1,560 m it's 17.1 °C, and the edge of the updraft adds 0.7.
  expect readings(tab)[..2] == ["1.6 km", "18 °C"]
  tab.click("Fast")
  wait(3s)
  expect tab.texts(css(".panel .what")) == ["Cloudy ice", "Clear ice", "Frozen drop"]
  expect tab.texts(css(".panel .swatch")) == ["3", "2", "1"]
  expect tab.has_text(css(".news"), "Growing cloudy ice.")
}

test "a tour's droplet or a speck of the wide view has no word of a borrowed past" {
  set_time_limit(2m)
  tab = open_storm()
  tab.click(hail_tour)
  expect followed(tab)[0] == "Cloud droplet" and not tab.has_text(css("#panel"), "borrowed")
  tab.click("Let go")
  tab.press_in(picture, "0")
  tab.press_in(picture, "enter")
  expect followed(tab).size == 2 and not tab.has_text(css("#panel"), "borrowed")
}

test "a close-up's droplet or crystal has no word of a borrowed past" {
  set_time_limit(2m)
  (time, name) = each((6s, "Cloud droplet"), (8s, "Ice crystal"))
  tab = open_storm()
  tab.click("Dive in: Hail nursery")
  wait(time)
  tab.click("Pause")
  tab.click("Lock onto the nearest speck")
  expect followed(tab)[0] == name and not tab.has_text(css("#panel"), "borrowed")
}

test "a close-up's hailstone borrows a past from its own storm, and can't be tried again" {
  set_time_limit(2m)
  tab = open_storm()
  tab.resize(1280, 800, pixel_ratio: 2.0)
  confirm_storm(tab, "Violent, Rich, Summer")
  tab.click("Dive in: Hail nursery")
  wait(6s)
  tab.click("Pause")
  click_at(tab, picture, Point { x: 634.0, y: 304.0 })
  expect followed(tab)[0] == "Hailstone" and tab.has_text(css("#panel"), "up to 63:28 is borrowed")
  wait(1s)

  violent = Storm { updraft: :violent, water: :rich, season: :summer }
  (before, _) = nursery_stones_places(storm: violent)
  expect line_through(tab, small_map, map_pixels(tab, small_map, before)) == :dashed
  tab.click("Skip to the end")
  expect tab.is_visible("Find another") and not tab.is_visible(try_again)
}
