// The page as a whole. Each part has its own tests beside it.
import test_tabs { becomes_true, css, wait }
import ./helpers { followed, hail_tour, open_at, open_storm, picture, rain_tour, readings, scale }

with test_tabs

test "a droplet is followed up through the cloud, and lands as rain" {
  set_time_limit(2m)
  tab = open_storm()
  tab.double_click(rain_tour)
  wait(5s)
  expect followed(tab)[0] == "Cloud droplet"
  expect tab.has_text(css(".news"), "Growing")
  tab.click("Fast")
  expect becomes_true(20s, () => tab.has_text(css(".news"), "Melting"))
  expect becomes_true(5s, () => tab.has_text(css(".news"), "It landed as rain. It was ice"))
  expect followed(tab) == ["Raindrop", "3.3 mm wide"] and readings(tab)[0] == "0 m"
  expect tab.is_disabled("Skip to the end")
  tab.click("Find another")
  wait(6s)
  expect scale(tab) == ["2 km"] and tab.is_visible("Dive in: Anvil")
}

test "zooming, dragging, keys and resizing during a journey don't change how it ends" {
  set_time_limit(2m)
  tab = open_storm()
  tab.click(hail_tour)
  if each(false, true) {
    tab.click("Fast")
    for depth in ["200", "0", "90", "170", "10"] {
      tab.type("Zoom", depth)
      tab.scroll_by(picture, 0.0, -200.0)
      tab.drag(picture, css("h1"))
      for key in ["+", "-", "left", "0", "enter"] { tab.press_in(picture, key) }
      tab.resize(1100 + 50 * depth.size, 700)
      wait(1s)
    }
  }

  tab.click("Skip to the end")
  expect followed(tab) == ["Hailstone", "26 mm wide"]
  expect tab.is_visible("Around it, 40:24 into its life")
}

test "on a phone everything fits, a pinch zooms, and an interrupted touch picks nothing" {
  set_time_limit(2m)
  tab = open_at(390, 780, has_touch: true)
  expect not tab.overflows_horizontally(css("html")) and scale(tab) == ["5 km"]

  // The first finger lands on a pin, and the two end up four times as far apart.
  area = css(".gesture-area")
  tab.finger_down(area, 160.0, 310.0)
  tab.finger_down(area, 200.0, 310.0, finger: 2)
  tab.finger_move(area, 320.0, 310.0, finger: 2)
  tab.cancel_touch()
  expect scale(tab) == ["1 km"] and followed(tab).is_empty()

  tab.tap(hail_tour)
  wait(1s)
  tab.tap("Skip to the end")
  wait(1s)
  tab.tap("Cut it open")
  expect not tab.overflows_horizontally(css("dialog"))
  tab.tap("Close")
  expect tab.is_visible("Cut it open")
}

test "random clicks and keys break nothing" {
  set_time_limit(3m)
  open_storm().run_random_steps(50)
}
