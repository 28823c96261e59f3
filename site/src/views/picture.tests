// Zooming, moving and locking on, with fingers, the mouse, the slider and the keys.
import test_tabs { BrowserTab, css, wait }
import ../helpers { click_at, followed, hail_tour, open_at, open_storm, picture, readings, scale }
import ../rules/point { Point }

with test_tabs

// This is the picture with its pins. Its corner is the window's.
const area = css(".gesture-area")

fn pin_of(tab: BrowserTab, place: Str) -> Point {
  box = tab.bounding_box("Dive in: {place}")
  Point { x: box.x + box.width / 2.0, y: box.y + box.height / 2.0 }
}

// The height and temperature at this pixel.
fn air_at(tab: BrowserTab, pixel: Point) -> Text {
  tab.point_at(area, pixel.x, pixel.y)
  readings(tab)[..2].join(", ")
}

// The fingers go from 20 pixels on each side of this point to 80.
fn spread(tab: BrowserTab, middle: Point, steps: Int) {
  fingers = [(1, -1.0), (2, 1.0)]
  for (finger, side) in fingers {
    tab.finger_down(area, middle.x + side * 20.0, middle.y, finger: finger)
  }

  for step in 1..=steps {
    apart = 20.0 + 60.0 * F64(step) / F64(steps)
    for (finger, side) in fingers {
      tab.finger_move(area, middle.x + side * apart, middle.y, finger: finger)
    }
  }

  for (finger, _) in fingers { tab.finger_up(finger: finger) }
}

fn expect_whole_storm(tab: BrowserTab) {
  expect tab.value("Zoom") == "0" and tab.count(css(".pin")) == 5
}

test "a pinch on the anvil ends among its ice crystals" {
  set_time_limit(3m)
  tab = open_at(390, 800, has_touch: true)
  anvil = pin_of(tab, "Anvil")
  spread(tab, anvil, each(10, 30))
  expect scale(tab) == ["1 km"] and air_at(tab, anvil) == "10.7 km, −47 °C"
  expect tab.texts(css(".found li")).has("Ice crystals")
}

test "two pinches stay on their label" {
  set_time_limit(3m)
  (width, height, place, air) = each(
    (390, 800, "Rising air", "5.6 km, −7 °C"),
    (390, 800, "Hail nursery", "7.7 km, −22 °C"),
    (820, 1180, "Anvil", "10.7 km, −47 °C"),
  )
  tab = open_at(width, height, has_touch: true)
  pin = pin_of(tab, place)
  for _ in 0..2 { spread(tab, pin, 2) }
  expect scale(tab) == ["200 m"] and air_at(tab, pin) == air
}

test "the wheel stays on the anvil, a drag then doesn't jump, and it zooms back out" {
  set_time_limit(2m)
  (width, height, turns, pixels) = each((1024, 768, 1, 100.0), (1280, 800, 10, 4.0))
  tab = open_at(width, height)
  anvil = pin_of(tab, "Anvil")
  for _ in 0..turns { tab.scroll_by("Dive in: Anvil", 0.0, -pixels) }
  expect tab.value("Zoom") != "0" and air_at(tab, anvil) == "10.7 km, −47 °C"

  // The first move is long enough to count as a drag. A pin is placed to the nearest pixel.
  tab.pointer_down()
  for down in [20.0, 25.0] {
    tab.point_at(area, anvil.x, anvil.y + down)
    expect (pin_of(tab, "Anvil") - anvil - Point { y: down }).length() <= 1.0
  }

  tab.pointer_up()
  tab.press_in(picture, "0")
  expect_whole_storm(tab)
  expect pin_of(tab, "Anvil") == anvil
}

test "the page opens with the crosshair on the cloud, and the slider stays there" {
  set_time_limit(3m)
  (width, height) = each((390, 800), (820, 1180), (1280, 800))
  tab = open_at(width, height)
  expect_whole_storm(tab)
  first = readings(tab)
  expect tab.is_visible("At the crosshair") and not first[3].ends_with("humidity")
  for _ in 0..40 {
    tab.press_in("Zoom", "right")
    expect readings(tab) == first
  }

  expect tab.value("Zoom") == "40"
}

test "the keys zoom in on the crosshair" {
  set_time_limit(2m)
  tab = open_storm()
  for _ in 0..10 {
    tab.press_in(picture, "+")
    expect readings(tab)[..2] == ["7.8 km", "−26 °C"]
  }

  expect scale(tab) != ["2 km"]
}

test "resizing keeps the whole storm whole, and a close-up on its spot" {
  set_time_limit(2m)
  tab = open_storm()
  for (width, crosshair) in [(390, "10.6 km"), (1280, "7.8 km")] {
    tab.resize(width, 800)
    wait(1s)
    expect_whole_storm(tab)
    expect tab.is_visible("At the crosshair") and readings(tab)[0] == crosshair
  }

  tab.press_in("Dive in: Anvil", "enter")
  wait(6s)
  for (width, height) in [(390, 800), (844, 390)] {
    tab.resize(width, height)
    wait(1s)
    expect tab.is_visible("At the crosshair") and readings(tab)[..2] == ["10.7 km", "−47 °C"]
  }
}

test "the arrows move the crosshair, and minus and plus undo each other" {
  set_time_limit(2m)
  tab = open_storm()
  tab.type("Zoom", "20")
  tab.focus(picture)
  expect readings(tab)[0] == "7.8 km"
  tab.press("up")
  expect readings(tab)[0] == "8.1 km"
  for _ in 0..2 { tab.press("down") }
  expect readings(tab)[0] == "7.5 km"
  tab.press("-")
  expect tab.value("Zoom") == "13"
  tab.press("+")
  expect tab.value("Zoom") == "20"
}

test "the slider and the keys zoom, and a drag moves what's under the pointer" {
  set_time_limit(2m)
  tab = open_storm()
  tab.type("Zoom", "200")
  expect scale(tab) == ["10 µm"]
  tab.press_in(picture, "0")
  expect scale(tab) == ["2 km"] and tab.value("Zoom") == "0"
  tab.type("Zoom", "20")
  tab.point_at(picture, 300.0, 300.0)
  grabbed = readings(tab)
  tab.pointer_down()
  tab.point_at(picture, 500.0, 600.0)
  tab.pointer_up()
  expect readings(tab) == grabbed
  tab.point_at(picture, 300.0, 300.0)
  expect readings(tab) != grabbed
}

test "a key's repeats move the view, and do nothing else" {
  set_time_limit(2m)
  tab = open_storm()
  tab.click(hail_tour)
  tab.click("Pause")

  // Each key is held while a button undoes what its press did.
  for (key, undo) in [
    ("space", "Pause"),
    ("escape", "Lock onto the nearest speck"),
    ("enter", "Let go"),
  ] {
    tab.focus(picture)
    tab.key_down(key)
    wait(1s)
    tab.click(undo)
    tab.focus(picture)
    before = (tab.is_visible("Play"), followed(tab))
    tab.key_repeat(key)
    tab.key_up(key)
    expect (tab.is_visible("Play"), followed(tab)) == before
  }

  tab.press("0")
  tab.key_down("+")
  zoom = tab.value("Zoom")
  tab.key_repeat("+")
  expect tab.value("Zoom") != zoom
}

test "a click locks onto a speck, but a drag doesn't, and Escape lets go" {
  set_time_limit(2m)
  tab = open_storm()
  tab.click("Dive in: Cloud base")
  wait(6s)
  tab.drag(picture, css("h1"))
  expect followed(tab).is_empty()
  tab.click("Pause")

  // About a fifth of the picture is within reach of a droplet.
  for step in 0..40 {
    if followed(tab).is_empty() {
      click_at(tab, picture, Point {
        x: 100.0 + 70.0 * F64(step % 10),
        y: 250.0 + 90.0 * F64(step / 10),
      })
    }
  }

  expect followed(tab)[0] == "Cloud droplet" and readings(tab)[0] == "2.1 km"
  tab.press("escape")
  expect followed(tab).is_empty()
}

test "the nearest speck can be locked onto from the keyboard, and empty air says so" {
  set_time_limit(2m)
  tab = open_storm()
  tab.press_in(picture, "enter")
  tab.click("Let go")
  tab.type("Zoom", "20")
  for _ in 0..40 { tab.press_in(picture, "up") }
  tab.type("Zoom", "100")
  tab.click("Lock onto the nearest speck")
  expect tab.is_visible("There's no speck in view. Zoom out, or move into the cloud.")
}
