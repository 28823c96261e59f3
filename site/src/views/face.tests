import test_tabs { BrowserTab, TestColor, css, wait }
import ../helpers { chosen, click_at, cut_stone, face, face_pixel, is_amber, map_colors, route }
import ../rules/storm { opening_storm }

with test_tabs

// The first hail tour's stone is 13.0 mm in radius, so its four thinnest layers are widened to
// 0.41 mm each. The rest are 0.67, 2.24, 2.37 and 6.82 mm, which puts the rings' middles here.
const ring_middles = [0.012, 0.044, 0.074, 0.103, 0.143, 0.249, 0.417, 0.75]

fn ice_of(color: TestColor) -> Text {
  if color.r < 100 and color.g < 150 { return "Clear ice" }
  if color.r < 150 and color.b < color.g { return "Refrozen meltwater" }
  if color.r < 150 { return "Frozen drop" }
  if color.g < 205 { "Frost" } else { "Cloudy ice" }
}

test "the rings are the stages that didn't melt, in order, and each names its stage" {
  set_time_limit(2m)
  tab = cut_stone(1)
  stages = tab.texts(css(".record .what"))
  expect stages == [
    "Frozen drop", "Clear ice", "Cloudy ice", "Frost", "Cloudy ice", "Clear ice", "Cloudy ice",
    "Clear ice", "Cloudy ice", "Clear ice",
  ]
  expect tab.texts(css(".record .amount"))[6..]
    == ["2.4 mm thick", "6.8 mm left", "melted away", "melted away"]
  expect not tab.has_text(css("dialog"), "borrowed")
  expect tab.is_visible(
    "It's 26 mm wide, the size of a cherry, with 8 layers. Another 2 melted away."
  )

  middles = ring_middles.map(share => face_pixel(tab, share))
  expect middles.map(ring => ice_of(tab.color_at(face, ring.x, ring.y))) == stages[..8]
  for at, ring in middles {
    tab.point_at(face, ring.x, ring.y)
    expect tab.texts(css("figcaption b"))[0].starts_with("{at + 1}. {stages[at]}.")
    tab.pointer_down()
    tab.pointer_up()
    expect chosen(tab) == ["{at + 1}"]
  }
}

test "refrozen meltwater has a ring, a look and a sentence of its own" {
  set_time_limit(2m)
  tab = cut_stone(2)

  // It's the last of eight thin layers that are widened to 0.55 mm each, in a face of 20.5 mm.
  ring = face_pixel(tab, 0.2)
  expect ice_of(tab.color_at(face, ring.x, ring.y)) == "Refrozen meltwater"
  click_at(tab, face, ring)
  expect tab.texts(css(".record [aria-pressed=true]"))
    == ["8 Refrozen meltwater 2.3 µm thick 20:12 · 4.3 km · 0 °C"]
  expect tab.has_text(css("figcaption"), "its meltwater froze onto it")
}

// Whether the map has the shown stage's amber where the second stone was at this second.
fn is_marked_at(tab: BrowserTab, second: Int) -> Bool {
  is_amber(map_colors(tab, route, [Journey.retraced(opening_storm, 2147, second / 2).speck.at])[0])
}

test "frost on either side of a dry spell is two rings, and the map marks neither in between" {
  set_time_limit(2m)
  tab = cut_stone(2)
  cause = "It was catching almost no droplets, so it grew slowly from vapor."

  // They're the fourth and fifth of the thin rings. The moments are 11:00, 12:16 and 13:20.
  for (share, caption, marks) in [
    (0.094, "4. Frost. {cause} 6:02 to 11:46", [true, false, false]),
    (0.121, "5. Frost. Growth had paused in dry air. {cause} 13:16 to 13:34", [false, false, true]),
  ] {
    ring = face_pixel(tab, share)
    tab.point_at(face, ring.x, ring.y)
    wait(500ms)
    expect tab.texts(css("figcaption"))[0].cut_text(" · ").0 == caption
    expect [660, 736, 800].map(second => is_marked_at(tab, second)) == marks
  }
}

test "a dark seam tells two rings of frost apart" {
  set_time_limit(2m)
  tab = cut_stone(2)

  // From the middle of the one ring to the middle of the other is 6 pixels.
  inner = face_pixel(tab, 0.094)
  across = List.filled_by(7, step => tab.color_at(face, inner.x + F64(step), inner.y))
  expect ice_of(across[0]) == "Frost" and ice_of(across[6]) == "Frost"
  expect across.any(color => color.g < 120)
}
