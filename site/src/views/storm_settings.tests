import test_tabs { css, wait }
import ../helpers {
  change_storm, confirm_storm, follow_to_end, followed, hail_tour, open_at, open_storm, picture,
  readings, scale, snow_tour, storm_name, tally,
}

with test_tabs

test "the readings follow the settings, and the camera, the speed and the pause stay" {
  set_time_limit(2m)
  tab = open_storm()
  tab.click("Dive in: Rising air")
  wait(6s)
  tab.click("Fast")
  tab.click("Pause")
  zoom = scale(tab)
  expect storm_name(tab) == ["Strong, Moist, Summer"]
  expect readings(tab) == ["5.6 km", "−7 °C", "Rising 28 m/s", "4.3 g/m³ water"]
  change_storm(tab, "Weak, Lean, Spring")
  expect readings(tab) == ["5.6 km", "−13 °C", "Rising 14 m/s", "2.1 g/m³ water"]
  change_storm(tab, "Violent, Rich, Summer")
  expect readings(tab) == ["5.6 km", "−7 °C", "Rising 41 m/s", "6.4 g/m³ water"]
  expect scale(tab) == zoom and tab.is_visible("Play")
  expect tab.texts(css(".controls [aria-pressed=true]")) == ["Fast"]
}

test "backing out changes nothing, and forgets what was chosen" {
  set_time_limit(2m)
  tab = open_storm()
  before = (storm_name(tab), tally(tab), readings(tab))
  for by_key in [false, true] {
    tab.click("Change the storm")
    expect ["Strong", "Moist", "Summer"].all(setting => tab.is_checked(setting))
    tab.click("Weak")
    tab.click("Winter")
    expect (storm_name(tab), tally(tab), readings(tab)) == before
    if by_key { tab.press("escape") } else { tab.click("Cancel") }
    wait(1s)
    expect (storm_name(tab), tally(tab), readings(tab)) == before and tab.count(css("dialog")) == 0
  }
}

test "a violent storm has its own tally and tours, and its stones name it" {
  set_time_limit(2m)
  tab = open_storm()
  expect follow_to_end(tab, hail_tour) == "Hailstone, 26 mm wide, 40:24"
  tab.click("Find another")
  change_storm(tab, "Violent, Rich, Summer")
  expect tally(tab) == "35 0 0 69 0 196" and tab.is_visible("Widest hail: 70 mm")
  expect follow_to_end(tab, "Follow the widest") == "Hailstone, 70 mm wide, 97:12"
  tab.click("Cut it open")
  expect storm_name(tab) == ["Violent, Rich, Summer", "Violent, Rich, Summer"]
  expect tab.is_visible(
    "It's 70 mm wide, the size of a baseball, with 17 layers. Another 10 melted away."
  )
  tab.click("Close")
  tab.click("Find another")
  expect follow_to_end(tab, hail_tour) == "Hailstone, 63 mm wide, 76:32"
  tab.click("Find another")

  // The same storm again is no change, so the tour goes on to droplet 8.
  change_storm(tab, "Violent, Rich, Summer")
  expect follow_to_end(tab, hail_tour) == "Hailstone, 32 mm wide, 58:50"
}

test "snow lands in winter and can't be cut open, and a weak summer storm has none to offer" {
  set_time_limit(2m)
  tab = open_storm()
  change_storm(tab, "Strong, Moist, Winter")
  expect tally(tab) == "133 42 28 13 1 83" and not tab.has_text(css("#panel"), "No snow")
  expect follow_to_end(tab, snow_tour) == "Snowflake, 2.6 mm wide, 35:24"
  expect tab.is_visible("It landed as snow.") and not tab.is_visible("Cut it open")
  tab.click("Find another")
  change_storm(tab, "Weak, Moist, Summer")
  expect tally(tab) == "36 0 0 248 16 0" and tab.is_visible("No snow comes of these droplets.")
  expect tab.is_disabled(snow_tour) and tab.is_enabled(hail_tour)
}

test "the page responds while a storm is built, and the last one confirmed wins" {
  set_time_limit(2m)
  tab = open_storm()
  expect follow_to_end(tab, hail_tour) == "Hailstone, 26 mm wide, 40:24"
  tab.click("Find another")

  // In a test, a storm takes 10 ms to build, and only a wait moves the clock.
  confirm_storm(tab, "Violent, Rich, Summer")
  expect tab.is_visible("Building the storm…") and tally(tab) == "… … … … … …"
  expect tab.is_disabled(hail_tour) and tab.is_visible("These open when the storm is ready.")
  expect tab.is_disabled("Follow the widest") and tab.is_visible("Still counting…")
  wait(6ms)
  confirm_storm(tab, "Weak, Moist, Summer")

  // The violent one would have been ready by now.
  wait(6ms)
  expect tab.is_visible("Building the storm…") and tally(tab) == "… … … … … …"
  wait(1s)
  expect not tab.is_visible("Building the storm…") and tally(tab) == "36 0 0 248 16 0"
  expect storm_name(tab) == ["Weak, Moist, Summer"]
  tab.press_in(picture, "0")
  tab.press_in(picture, "enter")
  expect followed(tab).size == 2 and storm_name(tab) == ["Weak, Moist, Summer"]
  tab.click("Let go")

  change_storm(tab, "Strong, Moist, Summer")
  expect tally(tab) == "71 0 0 127 1 101"
    and follow_to_end(tab, hail_tour) == "Hailstone, 26 mm wide, 40:24"
}

test "the storm can be changed from the keyboard" {
  set_time_limit(2m)
  tab = open_storm()
  tab.press_in("Change the storm", "enter")
  for key in ["left", "tab", "right", "tab", "left", "enter"] { tab.press(key) }
  wait(1s)
  expect storm_name(tab) == ["Weak, Rich, Spring"] and tab.is_focused("Change the storm")
}

test "the storm can be changed on a small phone" {
  set_time_limit(2m)
  tab = open_at(320, 640, has_touch: true)
  tab.tap("Change the storm")
  wait(1s)
  expect not tab.overflows_horizontally(css("dialog, dialog label"))
  for target in ["Violent", "Rich", "Make this storm"] { tab.tap(target) }
  wait(1s)
  expect tally(tab) == "35 0 0 69 0 196" and not tab.overflows_horizontally(css("html, #panel"))
}
