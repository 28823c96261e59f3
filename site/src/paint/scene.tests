import test_tabs { BrowserTab, wait }
import ../helpers { change_storm, map_pixels, open_storm, picture, route, small_map }

with test_tabs

test "the cloud is painted, and zooming goes inside it" {
  set_time_limit(2m)
  tab = open_storm()
  sunlit_top = tab.color_at(picture, 330.0, 175.0)
  expect sunlit_top.r > 150
  for _ in 0..10 { tab.scroll_by(picture, 0.0, -300.0) }
  wait(1s)
  expect tab.color_at(picture, 330.0, 175.0).r < 110
}

test "the freezing level is drawn at 4 km, far from the storm" {
  set_time_limit(2m)
  tab = open_storm()

  // The ground is at 704 pixels, and a kilometer is 39.15 of them. The line is dashed.
  columns = List.filled_by(12, i => 840 + i)
  expect columns.any(x => tab.color_at(picture, F64(x), 547.0).g > 170)
  expect columns.all(x => tab.color_at(picture, F64(x), 551.0).g < 170)
}

test "each season has its own sky, cloud and ground, and winter's are cold" {
  set_time_limit(2m)
  tab = open_storm()
  looks = ["Summer", "Spring", "Winter", "Summer"].map(season => {
    change_storm(tab, season)
    [(850.0, 690.0), (166.0, 470.0), (850.0, 708.0)].map(((x, y)) => tab.color_at(picture, x, y))
  })

  [summer, spring, winter, again] = looks else panic("there are four")
  expect summer[..2].all(color => color.r > color.b + 30) and summer[2].g < 50
  expect spring[0].g > spring[0].b + 20 and spring[2].g > spring[2].r + 30
  expect winter.all(color => color.b > color.r + 30) and winter[2].b > 170
  expect again[0] == summer[0] and again[2] == summer[2]
}

// Whether the row of pixels that starts here has dashes that are paler than the sky above them.
fn has_dashes(tab: BrowserTab, canvas: Str, from: Point) -> Bool {
  dashes = List.filled_by(12, step => from.x + F64(step)).count(x => {
    sky = tab.color_at(canvas, x, from.y - 3.0)
    [-0.5, 0.0, 0.5].any(slip => tab.color_at(canvas, x, from.y + slip).g > sky.g + 25)
  })

  dashes >= 4
}

test "winter's freezing level is low on the picture and both maps, and never underground" {
  set_time_limit(2m)
  tab = open_storm()
  change_storm(tab, "Winter")
  tab.click("Pause")

  // The ground is at 704 pixels, and a kilometer is 39.15 of them. 6.9 km east is at 221.
  expect has_dashes(tab, picture, Point { x: 840.0, y: 673.0 })
  expect not has_dashes(tab, picture, Point { x: 840.0, y: 547.0 })
  expect not has_dashes(tab, picture, Point { x: 215.0, y: 673.0 })

  tab.click("Follow the widest")
  tab.click("Skip to the end")
  wait(2s)
  tab.click("Cut it open")
  wait(1s)
  for map in [small_map, route] {
    places = [Point { x: 22_000.0, y: 787.0 }, Point { x: 22_000.0, y: 4_000.0 }]
    expect map_pixels(tab, map, places).map(at => has_dashes(tab, map, at)) == [true, false]

    // The strip of ground under the sinking air is as plain as it is anywhere else.
    strip = List.filled_by(12, step => Point { x: 6_400.0 + 80.0 * F64(step), y: -250.0 })
    plain = tab.color_at(map, tab.bounding_box(map).width * 0.9, map_pixels(tab, map, strip)[0].y)
    expect map_pixels(tab, map, strip).all(at => tab.color_at(map, at.x, at.y) == plain)
  }
}

// Some pixels of the clear air that flows in from the east, where only the arrows can change.
fn inflow(tab: BrowserTab) -> List<Int> {
  List.filled_by(140, at => tab.color_at(picture, F64(750 + at / 70 * 60), F64(605 + at % 70)).b)
}

test "the arrows change with the updraft, and change back" {
  set_time_limit(2m)
  tab = open_storm()
  tab.click("Pause")
  wait(1s)
  before = inflow(tab)
  change_storm(tab, "Weak")
  expect inflow(tab) != before
  change_storm(tab, "Strong")
  expect inflow(tab) == before
}
