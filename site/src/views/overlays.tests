import test_tabs { css, wait }
import ../helpers { open_storm, readings, scale, small_map }

with test_tabs

test "the small map takes the place of the legend and the labels at the slider's twelfth step" {
  set_time_limit(2m)
  tab = open_storm()
  tab.type("Zoom", "11")
  expect tab.is_visible(css(".legend")) and not tab.is_visible(small_map)
  expect tab.count(css(".pin")) > 0
  tab.type("Zoom", "12")
  expect tab.is_visible(small_map) and not tab.is_visible(css(".legend"))
  expect tab.count(css(".pin")) == 0
}

test "a pin dives to its place, and the small map leads back out" {
  set_time_limit(2m)
  tab = open_storm()
  expect scale(tab) == ["2 km"]
  before = readings(tab)
  tab.click("Dive in: Anvil")
  wait(6s)
  expect readings(tab) == ["10.7 km", "−47 °C", "Level", "Vapor only"]
  expect tab.texts(css(".found li")) == ["Ice crystals", "Snow", "Graupel"]

  // 800 pixels show 16 mm, so a millimeter is 50 of them.
  expect scale(tab) == ["1 mm"] and tab.bounding_box(css(".scale span")).width == 50.0
  tab.click("Whole storm")
  wait(7s)
  expect scale(tab) == ["2 km"] and readings(tab) == before
}

test "a drag that begins on a pin doesn't dive, and Enter on one does" {
  set_time_limit(2m)
  tab = open_storm()
  tab.drag("Dive in: Anvil", "Dive in: Hail nursery")
  wait(2s)
  expect scale(tab) == ["2 km"]
  tab.press_in("Dive in: Anvil", "enter")
  wait(6s)
  expect scale(tab) == ["1 mm"]
}

test "with reduced motion, a dive is a cut" {
  set_time_limit(2m)
  tab = open_storm()
  tab.set_reduced_motion(true)
  tab.click("Dive in: Anvil")
  wait(500ms)
  expect scale(tab) == ["1 mm"]
}
