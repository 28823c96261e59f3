import math { tau }
import test_tabs { BrowserTab, css, wait }
import ../helpers { followed, open_storm, picture, scale }

with test_tabs

// This many pixels from the middle of the picture.
fn blue_at(tab: BrowserTab, angle: F64, pixels: F64) -> Int {
  tab.color_at(picture, 460.0 + angle.cos() * pixels, 400.0 + angle.sin() * pixels).b
}

// Whether the flake in the middle of the picture has a drop's bright rim all the way round.
fn is_in_a_drop(tab: BrowserTab, radius: F64) -> Bool {
  List.filled_by(12, step => F64(step) * tau / 12.0).all(angle => {
    sky = blue_at(tab, angle, radius * 1.12)
    [0.88, 0.91, 0.94, 0.97, 1.0].any(share => blue_at(tab, angle, radius * share) > sky + 30)
  })
}

test "a flake is as wet before it's picked as after" {
  set_time_limit(2m)

  // These are moments at which a flake is nearest the middle.
  (place, time, is_wet) = each(("Sinking air", 5s, true), ("Anvil", 6s, false))
  tab = open_storm()
  tab.click("Dive in: {place}")
  wait(time)
  tab.click("Pause")
  tab.click("Lock onto the nearest speck")
  wait(4s)
  expect followed(tab)[0] == "Snowflake" and scale(tab) == ["500 µm"]
  millimeters = followed(tab)[1].cut(' ').0.to_float() else panic("it has a width")
  radius = tab.bounding_box(css(".scale span")).width * millimeters
  expect is_in_a_drop(tab, radius) == is_wet

  // In a pause, letting go leaves it where it is, as one of the close-up's specks again.
  tab.click("Let go")
  wait(1s)
  expect blue_at(tab, 0.0, 0.0) > blue_at(tab, 0.0, radius * 1.12) + 30
  expect is_in_a_drop(tab, radius) == is_wet
}
