import test_tabs { css, wait }
import ../helpers {
  borrowed_note, first_stones_places, followed, hail_tour, is_hail_yellow, line_through, map_pixels,
  meet_nursery_stone, nursery_stones_places, open_storm, picture, scale, small_map,
}

with test_tabs

test "the followed speck is drawn in the middle, at the size that the panel gives" {
  set_time_limit(2m)
  tab = open_storm()
  tab.click(hail_tour)
  tab.click("Skip to the end")
  wait(6s)

  // It's 26 mm wide, and it's blue or white where the grass and the sky are dark.
  expect scale(tab) == ["5 mm"]
  radius = tab.bounding_box(css(".scale span")).width * 13.0 / 5.0
  y = 500.0 - radius * 0.85
  expect [-0.85, 0.0, 0.85].all(share => tab.color_at(picture, 460.0 + share * radius, y).b > 140)
  expect [-1.15, 1.15].all(share => tab.color_at(picture, 460.0 + share * radius, y).b < 140)
}

// Where these places are on the picture, once she has zoomed out from a landed hailstone. The view
// is then as far west as it goes, with 10,575 m in the middle. A kilometer is 39.15 pixels.
fn wide_view_pixels(places: [Point]) -> List<Point> {
  places.map(at => Point { x: 460.0 + (at.x - 10_575.0) * 0.03915, y: 704.0 - at.y * 0.03915 })
}

test "the trail shows where it has been, and Close-up goes back to the same speck" {
  set_time_limit(2m)
  tab = open_storm()
  tab.click(hail_tour)
  tab.click("Skip to the end")
  wait(6s)
  tab.type("Zoom", "0")
  wait(1s)

  for at in wide_view_pixels(first_stones_places()) {
    expect is_hail_yellow(tab.color_at(picture, at.x, at.y))
  }

  tab.click("Close-up")
  wait(6s)
  expect scale(tab) == ["5 mm"] and followed(tab) == ["Hailstone", "26 mm wide"]
}

test "the trail stops at the speck" {
  set_time_limit(2m)
  tab = open_storm()
  tab.click(hail_tour)
  wait(24s)
  tab.click("Pause")
  tab.type("Zoom", "27")
  wait(1s)

  // It's in the middle, and rising a little to the west. The trail is redder than the mist.
  expect tab.color_at(picture, 469.0, 421.0).r > 90
  expect tab.color_at(picture, 450.0, 378.0).r < 90
}

test "a borrowed past is dashed on the picture and the small map, and the panel says so" {
  set_time_limit(2m)
  tab = open_storm()
  tab.resize(1280, 800, pixel_ratio: 2.0)
  meet_nursery_stone(tab)
  expect tab.is_visible(borrowed_note)
  tab.click("Skip to the end")
  wait(2s)
  expect tab.is_visible(borrowed_note)

  (before, after) = nursery_stones_places()
  expect line_through(tab, small_map, map_pixels(tab, small_map, before)) == :dashed
  expect line_through(tab, small_map, map_pixels(tab, small_map, after)) == :solid

  tab.type("Zoom", "0")
  wait(1s)
  for (places, line) in [(before, helpers.Line.dashed), (after, helpers.Line.solid)] {
    expect line_through(tab, picture, wide_view_pixels(places)) == line
  }
}
