import math { tau }
import test_tabs { BrowserTab, becomes_true, css, wait }
import ./helpers {
  borrowed_note, click_at, first_stones_places, followed, hail_tour, is_hail_yellow, line_through,
  map_pixels, meet_nursery_stone, nursery_stones_places, open_at, open_storm, picture, rain_tour,
  readings, scale, small_map, snow_tour,
}
import ./rules/point { Point }

with test_tabs

test "the cloud is painted, and zooming goes inside it" {
  set_time_limit(2m)
  tab = open_storm()
  sunlit_top = tab.color_at(picture, 330.0, 175.0)
  expect sunlit_top.r > 150
  for _ in 0..10 { tab.scroll_by(picture, 0.0, -300.0) }
  wait(1s)
  expect tab.color_at(picture, 330.0, 175.0).r < 110
}

test "the freezing level is drawn at 4 km, far from the storm" {
  set_time_limit(2m)
  tab = open_storm()

  // The ground is at 704 pixels, and a kilometer is 39.15 of them. The line is dashed.
  columns = List.filled_by(12, i => 840 + i)
  expect columns.any(x => tab.color_at(picture, F64(x), 547.0).g > 170)
  expect columns.all(x => tab.color_at(picture, F64(x), 551.0).g < 170)
}

test "the panel reads the air under the pointer" {
  set_time_limit(2m)
  tab = open_storm()

  // This is 6 km up in clear air, where it's 28 − 6 × 7 degrees.
  tab.point_at(picture, 880.0, 469.0)
  expect readings(tab) == ["6.0 km", "−14 °C", "Level", "37% humidity"]
  tab.point_at(picture, 880.0, 100.0)
  expect tab.texts(css(".found li")) == ["Clear air"]
  tab.point_at(picture, 880.0, 720.0)
  expect tab.is_visible("That's solid ground.")
}

test "a pin dives to its place, and the inset leads back out" {
  set_time_limit(2m)
  tab = open_storm()
  expect scale(tab) == ["2 km"]
  before = readings(tab)
  tab.click("Dive in: Anvil")
  wait(6s)
  expect readings(tab) == ["10.7 km", "−47 °C", "Level", "Vapor only"]
  expect tab.texts(css(".found li")) == ["Ice crystals", "Snow", "Graupel"]

  // 800 pixels show 16 mm, so a millimeter is 50 of them.
  expect scale(tab) == ["1 mm"] and tab.bounding_box(css(".scale span")).width == 50.0
  tab.click("Whole storm")
  wait(7s)
  expect scale(tab) == ["2 km"] and readings(tab) == before
}

test "the slider and the keys zoom, and a drag moves what's under the pointer" {
  set_time_limit(2m)
  tab = open_storm()
  tab.type("Zoom", "200")
  expect scale(tab) == ["10 µm"]
  tab.press_in(picture, "0")
  expect scale(tab) == ["2 km"] and tab.value("Zoom") == "0"
  tab.type("Zoom", "20")
  tab.point_at(picture, 300.0, 300.0)
  grabbed = readings(tab)
  tab.pointer_down()
  tab.point_at(picture, 500.0, 600.0)
  tab.pointer_up()
  expect readings(tab) == grabbed
  tab.point_at(picture, 300.0, 300.0)
  expect readings(tab) != grabbed
}

test "a droplet is followed up through the cloud, and lands as rain" {
  set_time_limit(2m)
  tab = open_storm()
  tab.double_click(rain_tour)
  wait(5s)
  expect followed(tab)[0] == "Cloud droplet"
  expect tab.has_text(css(".news"), "Growing")
  tab.click("Fast")
  expect becomes_true(20s, () => tab.has_text(css(".news"), "Melting"))
  expect becomes_true(5s, () => tab.has_text(css(".news"), "It landed as rain. It was ice"))
  expect followed(tab) == ["Raindrop", "3.3 mm wide"] and readings(tab)[0] == "0 m"
  expect tab.is_disabled("Skip to the end")
  tab.click("Find another")
  wait(6s)
  expect scale(tab) == ["2 km"] and tab.is_visible("Dive in: Anvil")
}

test "zooming, dragging, keys and resizing during a journey don't change how it ends" {
  set_time_limit(2m)
  tab = open_storm()
  tab.click(hail_tour)
  if each(false, true) {
    tab.click("Fast")
    for depth in ["200", "0", "90", "170", "10"] {
      tab.type("Zoom", depth)
      tab.scroll_by(picture, 0.0, -200.0)
      tab.drag(picture, css("h1"))
      for key in ["+", "-", "left", "0", "enter"] { tab.press_in(picture, key) }
      tab.resize(1100 + 50 * depth.size, 700)
      wait(1s)
    }
  }

  tab.click("Skip to the end")
  expect followed(tab) == ["Hailstone", "26 mm wide"]
  expect tab.is_visible("Around it, 40:24 into its life")
}

test "a pause holds the journey still, but not the zoom" {
  set_time_limit(2m)
  tab = open_storm()
  tab.click(snow_tour)
  tab.click("Pause")
  wait(5s)
  expect tab.is_visible("Around it, 0:00 into its life") and scale(tab)[0].ends_with("µm")
  tab.press_in(picture, "space")
  wait(2s)
  expect tab.is_visible("Around it, 0:20 into its life")
}

test "a click locks onto a speck, but a drag doesn't, and Escape lets go" {
  set_time_limit(2m)
  tab = open_storm()
  tab.click("Dive in: Cloud base")
  wait(6s)
  tab.drag(picture, css("h1"))
  expect followed(tab).is_empty()
  tab.click("Pause")

  // About a fifth of the picture is within reach of a droplet.
  for step in 0..40 {
    if followed(tab).is_empty() {
      click_at(tab, picture, Point {
        x: 100.0 + 70.0 * F64(step % 10),
        y: 250.0 + 90.0 * F64(step / 10),
      })
    }
  }

  expect followed(tab)[0] == "Cloud droplet" and readings(tab)[0] == "2.1 km"
  tab.press("escape")
  expect followed(tab).is_empty()
}

test "the nearest speck can be locked onto from the keyboard, and empty air says so" {
  set_time_limit(2m)
  tab = open_storm()
  tab.press_in(picture, "enter")
  tab.click("Let go")
  tab.type("Zoom", "20")
  for _ in 0..40 { tab.press_in(picture, "up") }
  tab.type("Zoom", "100")
  tab.click("Lock onto the nearest speck")
  expect tab.is_visible("There's no speck in view. Zoom out, or move into the cloud.")
}

test "a key's repeats move the view, and do nothing else" {
  set_time_limit(2m)
  tab = open_storm()
  tab.click(hail_tour)
  tab.click("Pause")

  // Each key is held while a button undoes what its press did.
  for (key, undo) in [
    ("space", "Pause"),
    ("escape", "Lock onto the nearest speck"),
    ("enter", "Let go"),
  ] {
    tab.focus(picture)
    tab.key_down(key)
    wait(1s)
    tab.click(undo)
    tab.focus(picture)
    before = (tab.is_visible("Play"), followed(tab))
    tab.key_repeat(key)
    tab.key_up(key)
    expect (tab.is_visible("Play"), followed(tab)) == before
  }

  tab.press("0")
  tab.key_down("+")
  zoom = tab.value("Zoom")
  tab.key_repeat("+")
  expect tab.value("Zoom") != zoom
}

test "on a phone everything fits, a pinch zooms, and an interrupted touch picks nothing" {
  set_time_limit(2m)
  tab = open_at(390, 780, has_touch: true)
  expect not tab.overflows_horizontally(css("html")) and scale(tab) == ["5 km"]

  // The first finger lands on a pin, and the two end up four times as far apart.
  area = css(".gesture-area")
  tab.finger_down(area, 160.0, 310.0)
  tab.finger_down(area, 200.0, 310.0, finger: 2)
  tab.finger_move(area, 320.0, 310.0, finger: 2)
  tab.cancel_touch()
  expect scale(tab) == ["1 km"] and followed(tab).is_empty()

  tab.tap(hail_tour)
  wait(1s)
  tab.tap("Skip to the end")
  wait(1s)
  tab.tap("Cut it open")
  expect not tab.overflows_horizontally(css("dialog"))
  tab.tap("Close")
  expect tab.is_visible("Cut it open")
}

test "a drag that begins on a pin doesn't dive, and Enter on one does" {
  set_time_limit(2m)
  tab = open_storm()
  tab.drag("Dive in: Anvil", "Dive in: Hail nursery")
  wait(2s)
  expect scale(tab) == ["2 km"]
  tab.press_in("Dive in: Anvil", "enter")
  wait(6s)
  expect scale(tab) == ["1 mm"]
}

test "with reduced motion, a dive is a cut" {
  set_time_limit(2m)
  tab = open_storm()
  tab.set_reduced_motion(true)
  tab.click("Dive in: Anvil")
  wait(500ms)
  expect scale(tab) == ["1 mm"]
}

test "the followed speck is drawn in the middle, at the size that the panel gives" {
  set_time_limit(2m)
  tab = open_storm()
  tab.click(hail_tour)
  tab.click("Skip to the end")
  wait(6s)

  // It's 26 mm wide, and it's blue or white where the grass and the sky are dark.
  expect scale(tab) == ["5 mm"]
  radius = tab.bounding_box(css(".scale span")).width * 13.0 / 5.0
  y = 500.0 - radius * 0.85
  expect [-0.85, 0.0, 0.85].all(share => tab.color_at(picture, 460.0 + share * radius, y).b > 140)
  expect [-1.15, 1.15].all(share => tab.color_at(picture, 460.0 + share * radius, y).b < 140)
}

// Where these places are on the picture, once she has zoomed out from a landed hailstone. The view
// is then as far west as it goes, with 10,575 m in the middle. A kilometer is 39.15 pixels.
fn wide_view_pixels(places: [Point]) -> List<Point> {
  places.map(at => Point { x: 460.0 + (at.x - 10_575.0) * 0.03915, y: 704.0 - at.y * 0.03915 })
}

test "the trail shows where it has been, and Close-up goes back to the same speck" {
  set_time_limit(2m)
  tab = open_storm()
  tab.click(hail_tour)
  tab.click("Skip to the end")
  wait(6s)
  tab.type("Zoom", "0")
  wait(1s)

  for at in wide_view_pixels(first_stones_places()) {
    expect is_hail_yellow(tab.color_at(picture, at.x, at.y))
  }

  tab.click("Close-up")
  wait(6s)
  expect scale(tab) == ["5 mm"] and followed(tab) == ["Hailstone", "26 mm wide"]
}

test "the trail stops at the speck" {
  set_time_limit(2m)
  tab = open_storm()
  tab.click(hail_tour)
  wait(24s)
  tab.click("Pause")
  tab.type("Zoom", "27")
  wait(1s)

  // It's in the middle, and rising a little to the west. The trail is redder than the mist.
  expect tab.color_at(picture, 469.0, 421.0).r > 90
  expect tab.color_at(picture, 450.0, 378.0).r < 90
}

test "random clicks and keys break nothing" {
  set_time_limit(3m)
  open_storm().run_random_steps(50)
}

test "the panel logs the stages as they happen, with the latest first" {
  set_time_limit(2m)
  tab = open_storm()
  tab.click(hail_tour)
  expect tab.is_visible("It has never frozen.")

  // At 1,560 m it's 17.1 °C, and the edge of the updraft adds 0.7.
  expect readings(tab)[..2] == ["1.6 km", "18 °C"]
  tab.click("Fast")
  wait(3s)
  expect tab.texts(css(".panel .what")) == ["Cloudy ice", "Clear ice", "Frozen drop"]
  expect tab.texts(css(".panel .swatch")) == ["3", "2", "1"]
  expect tab.has_text(css(".news"), "Growing cloudy ice.")
}

test "the panel lists rain only where it can be liquid" {
  set_time_limit(2m)
  tab = open_storm()

  // This is 8.0 km from the west edge.
  tab.point_at(picture, 264.0, 320.0)
  expect readings(tab)[..2] == ["9.8 km", "−39 °C"]
  expect tab.texts(css(".found li")) == ["Ice crystals", "Snow", "Graupel", "Hail"]
  tab.click("Dive in: Hail nursery")
  wait(6s)
  expect readings(tab)[1] == "−22 °C" and tab.texts(css(".found li")).has("Rain")
}

test "the panel doesn't say that there's only vapor where it lists droplets" {
  set_time_limit(2m)
  tab = open_storm()

  // This is the cloud's west edge, 2.5 km up, where there's 0.04 g/m³.
  tab.point_at(picture, 139.0, 606.0)
  expect tab.texts(css(".found li")).has("Droplets")
  expect readings(tab)[3] == "Trace of water"
}

// This many pixels from the middle of the picture.
fn blue_at(tab: BrowserTab, angle: F64, pixels: F64) -> Int {
  tab.color_at(picture, 460.0 + angle.cos() * pixels, 400.0 + angle.sin() * pixels).b
}

// Whether the flake in the middle of the picture has a drop's bright rim all the way round.
fn is_in_a_drop(tab: BrowserTab, radius: F64) -> Bool {
  List.filled_by(12, step => F64(step) * tau / 12.0).all(angle => {
    sky = blue_at(tab, angle, radius * 1.12)
    [0.88, 0.91, 0.94, 0.97, 1.0].any(share => blue_at(tab, angle, radius * share) > sky + 30)
  })
}

test "a flake is as wet before it's picked as after" {
  set_time_limit(2m)

  // These are moments at which a flake is nearest the middle.
  (place, time, is_wet) = each(("Sinking air", 5s, true), ("Anvil", 6s, false))
  tab = open_storm()
  tab.click("Dive in: {place}")
  wait(time)
  tab.click("Pause")
  tab.click("Lock onto the nearest speck")
  wait(4s)
  expect followed(tab)[0] == "Snowflake" and scale(tab) == ["500 µm"]
  millimeters = followed(tab)[1].cut(' ').0.to_float() else panic("it has a width")
  radius = tab.bounding_box(css(".scale span")).width * millimeters
  expect is_in_a_drop(tab, radius) == is_wet

  // In a pause, letting go leaves it where it is, as one of the close-up's specks again.
  tab.click("Let go")
  wait(1s)
  expect blue_at(tab, 0.0, 0.0) > blue_at(tab, 0.0, radius * 1.12) + 30
  expect is_in_a_drop(tab, radius) == is_wet
}

test "a borrowed past is dashed on the picture and the small map, and the panel says so" {
  set_time_limit(2m)
  tab = open_storm()
  tab.resize(1280, 800, pixel_ratio: 2.0)
  meet_nursery_stone(tab)
  expect tab.is_visible(borrowed_note)
  tab.click("Skip to the end")
  wait(2s)
  expect tab.is_visible(borrowed_note)

  (before, after) = nursery_stones_places()
  expect line_through(tab, small_map, map_pixels(tab, small_map, before)) == :dashed
  expect line_through(tab, small_map, map_pixels(tab, small_map, after)) == :solid

  tab.type("Zoom", "0")
  wait(1s)
  for (places, line) in [(before, helpers.Line.dashed), (after, helpers.Line.solid)] {
    expect line_through(tab, picture, wide_view_pixels(places)) == line
  }
}

test "a tour's droplet or a speck of the wide view has no word of a borrowed past" {
  set_time_limit(2m)
  tab = open_storm()
  tab.click(hail_tour)
  expect followed(tab)[0] == "Cloud droplet" and not tab.has_text(css("#panel"), "borrowed")
  tab.click("Let go")
  tab.press_in(picture, "0")
  tab.press_in(picture, "enter")
  expect followed(tab).size == 2 and not tab.has_text(css("#panel"), "borrowed")
}

test "a close-up's droplet or crystal has no word of a borrowed past" {
  set_time_limit(2m)
  (time, name) = each((6s, "Cloud droplet"), (8s, "Ice crystal"))
  tab = open_storm()
  tab.click("Dive in: Hail nursery")
  wait(time)
  tab.click("Pause")
  tab.click("Lock onto the nearest speck")
  expect followed(tab)[0] == name and not tab.has_text(css("#panel"), "borrowed")
}
