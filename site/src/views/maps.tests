import test_tabs { BrowserTab, css, wait }
import ../helpers {
  borrowed_note, cut_stone, first_stones_places, hail_tour, is_amber, is_hail_yellow, land_and_cut,
  line_through, map_colors, map_pixels, meet_nursery_stone, nursery_stones_places, open_storm,
  route, row, small_map,
}
import ../rules/point { Point }

with test_tabs

test "the small map shows the path that the speck took" {
  set_time_limit(2m)
  tab = open_storm()

  // Its line is so thin that only a sharp screen has a pixel wholly inside it.
  tab.resize(1280, 800, pixel_ratio: 2.0)
  tab.click(hail_tour)
  tab.click("Skip to the end")
  wait(2s)
  places = first_stones_places()
  expect map_colors(tab, small_map, places).all(is_hail_yellow)
  further_east = places.map(at => at + Point { x: 13_000.0 })
  expect not map_colors(tab, small_map, further_east).any(is_hail_yellow)
}

test "a cut stone's map shows the path that it took" {
  set_time_limit(2m)
  tab = cut_stone(1)
  places = first_stones_places()
  expect map_colors(tab, route, places).all(is_hail_yellow)
  further_east = places.map(at => at + Point { x: 13_000.0 })
  expect not map_colors(tab, route, further_east).any(is_hail_yellow)
}

// The heights, in kilometers, of the rows of the route that have a stretch marked in amber.
fn marked_heights(tab: BrowserTab) -> List<Int> {
  [2, 4, 5, 7, 10].filter(kilometers => {
    west = map_pixels(tab, route, [Point { x: 6_240.0, y: F64(kilometers) * 1_000.0 }])[0]
    columns = List.filled_by(50, step => west.x + F64(step) * 2.0)
    columns.any(x => is_amber(tab.color_at(route, x, west.y)))
  })
}

test "a cut stone's map marks where the chosen stage grew, even if it melted away" {
  set_time_limit(2m)
  tab = cut_stone(1)
  tab.click(row(10))
  wait(500ms)
  expect tab.texts(css("figcaption small")) == ["37:18 to 38:28 · 5.6 to 3.7 km · −10 to −0.1 °C"]
  expect tab.has_text(css("figcaption"), "All 438 µm of it melted later.")
  expect marked_heights(tab) == [4, 5]
}

test "a cut stone's borrowed past is dashed on its map, and its words say so" {
  set_time_limit(2m)
  tab = open_storm()
  tab.resize(1280, 800, pixel_ratio: 2.0)
  meet_nursery_stone(tab)
  land_and_cut(tab)
  (before, after) = nursery_stones_places()
  expect line_through(tab, route, map_pixels(tab, route, before)) == :dashed
  expect line_through(tab, route, map_pixels(tab, route, after)) == :solid
  expect tab.has_text(css("dialog"), borrowed_note)

  // The ninth stage is borrowed, and the eleventh is its own. They're 55:08 to 61:42, and 67:14 to
  // 70:06.
  for (stage, places, is_solid) in [(9, before[..20], false), (11, after[2..12], true)] {
    tab.click(row(stage))
    wait(500ms)
    marks = map_colors(tab, route, places).map(is_amber)
    expect marks.has(true) and marks.has(false) == not is_solid
  }
}
