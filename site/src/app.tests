// The page as a whole. Each part has its own tests beside it.
import test_tabs { becomes_true, css, wait }
import ./helpers {
  followed, hail_tour, moment, news, open_at, open_storm, picture, rain_tour, readings, row, scale,
  watch,
}

with test_tabs

test "README.md's example goes from following a droplet to watching a layer grow" {
  set_time_limit(2m)
  tab = open_storm()
  tab.click(hail_tour)
  expect followed(tab)[0] == "Cloud droplet" and readings(tab)[0] == "1.6 km"
  wait(2s)
  tab.click("Skip to the end")
  expect moment(tab) == "Hailstone, 26 mm wide, 40:24"
  expect news(tab) == "It landed as hail. Its journey is written inside it."

  tab.click("Cut it open")
  expect tab.count(css(".record li")) == 10
  expect tab.has_text(css("dialog"), "with 8 layers. Another 2 melted away.")
  tab.click(row(7))
  caption = "7. Cloudy ice. Droplets froze the moment that they hit, and trapped bubbles of air."
  expect tab.texts(css("figcaption"))[0].starts_with(caption)

  tab.click(watch)
  wait(1s)
  expect moment(tab) == "Hailstone, 7.5 mm wide, 22:40" and readings(tab)[0] == "8.2 km"
  expect tab.is_visible("Play") and tab.count(css("#panel .stage-row")) == 6

  // The stage lasts 362 seconds in the storm, which is just over ten of hers.
  tab.press("space")
  wait(10s)
  expect news(tab).starts_with("Growing cloudy ice.")
  expect tab.texts(css("#panel .stage-row"))[0].starts_with("7 Cloudy ice 2.3 mm thick")
  wait(1s)
  expect tab.texts(css("#panel .stage-row"))[1].starts_with("7 Cloudy ice 2.4 mm thick")
}

test "a droplet is followed up through the cloud, and lands as rain" {
  set_time_limit(2m)
  tab = open_storm()
  tab.double_click(rain_tour)
  wait(5s)
  expect followed(tab)[0] == "Cloud droplet"
  expect tab.has_text(css(".news"), "Growing")
  tab.click("Fast")
  expect becomes_true(20s, () => tab.has_text(css(".news"), "Melting"))
  expect becomes_true(5s, () => tab.has_text(css(".news"), "It landed as rain. It was ice"))
  expect followed(tab) == ["Raindrop", "3.3 mm wide"] and readings(tab)[0] == "0 m"
  expect tab.is_disabled("Skip to the end")
  tab.click("Find another")
  wait(6s)
  expect scale(tab) == ["2 km"] and tab.is_visible("Dive in: Anvil")
}

test "zooming, dragging, keys and resizing during a journey don't change how it ends" {
  set_time_limit(2m)
  tab = open_storm()
  tab.click(hail_tour)
  if each(false, true) {
    tab.click("Fast")
    for depth in ["200", "0", "90", "170", "10"] {
      tab.type("Zoom", depth)
      tab.scroll_by(picture, 0.0, -200.0)
      tab.drag(picture, css("h1"))
      for key in ["+", "-", "left", "0", "enter"] { tab.press_in(picture, key) }
      tab.resize(1100 + 50 * depth.size, 700)
      wait(1s)
    }
  }

  tab.click("Skip to the end")
  expect followed(tab) == ["Hailstone", "26 mm wide"]
  expect tab.is_visible("Around it, 40:24 into its life")
}

test "on a phone everything fits, a pinch zooms, and an interrupted touch picks nothing" {
  set_time_limit(2m)
  tab = open_at(390, 780, has_touch: true)
  expect not tab.overflows_horizontally(css("html")) and scale(tab) == ["5 km"]

  // The first finger lands on a pin, and the two end up four times as far apart.
  area = css(".gesture-area")
  tab.finger_down(area, 160.0, 310.0)
  tab.finger_down(area, 200.0, 310.0, finger: 2)
  tab.finger_move(area, 320.0, 310.0, finger: 2)
  tab.cancel_touch()
  expect scale(tab) == ["1 km"] and followed(tab).is_empty()

  tab.tap(hail_tour)
  wait(1s)
  tab.tap("Skip to the end")
  wait(1s)
  tab.tap("Cut it open")
  expect not tab.overflows_horizontally(css("dialog"))
  tab.tap("Close")
  expect tab.is_visible("Cut it open")
}

test "random clicks and keys break nothing" {
  set_time_limit(3m)
  open_storm().run_random_steps(50)
}
