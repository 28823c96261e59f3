import test_tabs { BoundingBox, BrowserTab, TestColor, css, wait }
import ../helpers {
  chosen, click_at, cut_stone, face, face_pixel, followed, hail_tour, is_amber, land_and_cut,
  map_colors, meet_nursery_stone, open_storm, readings, route, row, take_hail_tour,
}
import ../rules/storm { opening_storm }

with test_tabs

// The first hail tour's stone is 13.0 mm in radius, so its four thinnest layers are widened to
// 0.41 mm each. The rest are 0.67, 2.24, 2.37 and 6.82 mm, which puts the rings' middles here.
const ring_middles = [0.012, 0.044, 0.074, 0.103, 0.143, 0.249, 0.417, 0.75]

fn ice_of(color: TestColor) -> Text {
  if color.r < 100 and color.g < 150 { return "Clear ice" }
  if color.r < 150 and color.b < color.g { return "Refrozen meltwater" }
  if color.r < 150 { return "Frozen drop" }
  if color.g < 205 { "Frost" } else { "Cloudy ice" }
}

test "the rings are the stages that didn't melt, in order, and each names its stage" {
  set_time_limit(2m)
  tab = cut_stone(1)
  stages = tab.texts(css(".record .what"))
  expect stages == [
    "Frozen drop", "Clear ice", "Cloudy ice", "Frost", "Cloudy ice", "Clear ice", "Cloudy ice",
    "Clear ice", "Cloudy ice", "Clear ice",
  ]
  expect tab.texts(css(".record .amount"))[6..]
    == ["2.4 mm thick", "6.8 mm left", "melted away", "melted away"]
  expect not tab.has_text(css("dialog"), "borrowed")
  expect tab.is_visible(
    "It's 26 mm wide, the size of a cherry, with 8 layers. Another 2 melted away."
  )

  middles = ring_middles.map(share => face_pixel(tab, share))
  expect middles.map(ring => ice_of(tab.color_at(face, ring.x, ring.y))) == stages[..8]
  for at, ring in middles {
    tab.point_at(face, ring.x, ring.y)
    expect tab.texts(css("figcaption b"))[0].starts_with("{at + 1}. {stages[at]}.")
    tab.pointer_down()
    tab.pointer_up()
    expect chosen(tab) == ["{at + 1}"]
  }
}

test "Escape closes the cut but keeps the stone, and the next stone is cut afresh" {
  set_time_limit(2m)
  tab = cut_stone(1)
  tab.click(row(10))
  tab.press("escape")
  expect not tab.is_visible("Inside your hailstone")
    and followed(tab) == ["Hailstone", "26 mm wide"]

  tab.click("Find another")
  tab.click(hail_tour)
  expect not tab.is_visible("Cut it open")
  tab.click("Skip to the end")
  tab.resize(1900, 800)
  tab.double_click("Cut it open")
  expect tab.is_visible("It's 35 mm wide, the size of a walnut, with 11 layers.")
  expect tab.count(css(".record li")) == 11 and tab.count(css(".record [aria-pressed=true]")) == 0
}

test "Escape that's held a little too long still keeps the stone" {
  set_time_limit(2m)
  tab = cut_stone(1)
  tab.key_down("escape")
  wait(500ms)
  tab.key_repeat("escape")
  tab.key_up("escape")
  expect followed(tab) == ["Hailstone", "26 mm wide"]
}

test "refrozen meltwater has a ring, a look and a sentence of its own" {
  set_time_limit(2m)
  tab = cut_stone(2)

  // It's the last of eight thin layers that are widened to 0.55 mm each, in a face of 20.5 mm.
  ring = face_pixel(tab, 0.2)
  expect ice_of(tab.color_at(face, ring.x, ring.y)) == "Refrozen meltwater"
  click_at(tab, face, ring)
  expect tab.texts(css(".record [aria-pressed=true]"))
    == ["8 Refrozen meltwater 2.3 µm thick 20:12 · 4.3 km · 0 °C"]
  expect tab.has_text(css("figcaption"), "its meltwater froze onto it")
}

// Whether the map has the shown stage's amber where the second stone was at this second.
fn is_marked_at(tab: BrowserTab, second: Int) -> Bool {
  is_amber(map_colors(tab, route, [Journey.retraced(opening_storm, 2147, second / 2).speck.at])[0])
}

test "frost on either side of a dry spell is two rings, and the map marks neither in between" {
  set_time_limit(2m)
  tab = cut_stone(2)
  cause = "It was catching almost no droplets, so it grew slowly from vapor."

  // They're the fourth and fifth of the thin rings. The moments are 11:00, 12:16 and 13:20.
  for (share, caption, marks) in [
    (0.094, "4. Frost. {cause} 6:02 to 11:46", [true, false, false]),
    (0.121, "5. Frost. Growth had paused in dry air. {cause} 13:16 to 13:34", [false, false, true]),
  ] {
    ring = face_pixel(tab, share)
    tab.point_at(face, ring.x, ring.y)
    wait(500ms)
    expect tab.texts(css("figcaption"))[0].cut_text(" · ").0 == caption
    expect [660, 736, 800].map(second => is_marked_at(tab, second)) == marks
  }
}

test "a dark seam tells two rings of frost apart" {
  set_time_limit(2m)
  tab = cut_stone(2)

  // From the middle of the one ring to the middle of the other is 6 pixels.
  inner = face_pixel(tab, 0.094)
  across = List.filled_by(7, step => tab.color_at(face, inner.x + F64(step), inner.y))
  expect ice_of(across[0]) == "Frost" and ice_of(across[6]) == "Frost"
  expect across.any(color => color.g < 120)
}

test "the panel and the cut stone both give the width of a landed stone's ice" {
  set_time_limit(2m)
  tab = open_storm()
  take_hail_tour(tab, 4)
  tab.click("Skip to the end")
  expect followed(tab) == ["Hailstone", "23 mm wide"]
  tab.click("Cut it open")
  expect tab.is_visible(
    "It's 23 mm wide, the size of a cherry, with 8 layers. Another 1 melted away."
  )
}

test "a click takes the ring that's shown, though its caption is a long one" {
  set_time_limit(2m)
  tab = cut_stone(2)
  tab.resize(820, 900)
  box = tab.bounding_box(face)
  tab.point_at(face, box.width / 2.0, box.height / 2.0 - 19.0)
  wait(500ms)
  expect tab.texts(css("figcaption b")) == ["5. Frost."]
  tab.pointer_down()
  tab.pointer_up()
  expect tab.texts(css("#choice")) == ["Stage 5, from 13:16"]
  tab.click("Watch it grow")
  wait(1s)
  expect followed(tab) == ["Graupel", "1.9 mm wide"] and readings(tab)[..2] == ["7.5 km", "−24 °C"]
  expect tab.is_visible("Around it, 13:16 into its life")
}

test "a click takes the ring that's shown, after the stone has scrolled under a still mouse" {
  set_time_limit(2m)
  tab = cut_stone(2)
  tab.resize(390, 800)
  tab.hover(face)
  expect tab.texts(css("figcaption b")) == ["1. Frozen drop."]
  tab.scroll_by(face, 0.0, 120.0)
  wait(1s)
  expect not tab.has_text(css("dialog footer"), "stage 1.")
  tab.pointer_down()
  shown = tab.texts(css("figcaption b"))
  tab.pointer_up()
  expect shown == ["11. Clear ice."] and tab.texts(css("figcaption b")) == shown
  expect tab.has_text(css("#choice"), "Stage 11,")
}

// Where everything in the dialog is, leaving out how far the dialog or its list has scrolled.
fn layout(tab: BrowserTab) -> List<BoundingBox> {
  parts = tab.bounding_boxes(css(".cutaway header, #face, #route, .record .stages"))
  rows = tab.bounding_boxes(css(".record .stage-row"))
  parts.map(box => BoundingBox { ..box, y: box.y - parts[0].y })
    + rows.map(box => BoundingBox { ..box, y: box.y - rows[0].y })
    + [BoundingBox { ..tab.bounding_box(css(".cutaway footer")), y: 0.0 }]
}

fn holds(outer: BoundingBox, inner: BoundingBox) -> Bool {
  outer.x <= inner.x <= outer.x + outer.width - inner.width
    and outer.y <= inner.y <= outer.y + outer.height - inner.height
}

// Points at each stage and then chooses it, in each of these windows.
fn expect_steady(tab: BrowserTab, windows: [(Int, Int)]) {
  for (width, height) in windows {
    tab.resize(width, height)
    before = layout(tab)
    for number in 1..=tab.count(css(".record li")) {
      tab.hover(row(number))
      expect layout(tab) == before
      footer = tab.bounding_box(css(".cutaway footer"))
      expect tab.bounding_boxes(css("footer p > *")).all(words => holds(footer, words))

      caption = tab.bounding_box(css("figcaption"))
      expect tab.texts(css("figcaption b"))[0].starts_with("{number}.")
      expect holds(tab.bounding_box(css("figure")), caption)
        and holds(caption, tab.bounding_box(css("figcaption small")))
        and not caption.overlaps(tab.bounding_box(face))
      tab.press_in(row(number), "enter")
      expect layout(tab) == before
    }

    stone = tab.bounding_box(face)
    expect stone.width == stone.height and stone.width >= 150.0
    expect holds(tab.bounding_box(css("figure")), stone)
  }
}

test "showing or choosing a stage moves nothing, and its caption is whole" {
  set_time_limit(5m)
  windows = each(
    [(360, 800), (390, 800), (420, 800), (320, 568)],
    [(801, 900), (820, 900), (834, 900), (801, 545)],
    [(844, 390), (600, 900), (1280, 600), (1920, 1080)],
  )
  expect_steady(cut_stone(2), windows)
}

test "that also holds under a borrowed past's note, and for stages that have melted away" {
  set_time_limit(5m)
  tab = open_storm()
  meet_nursery_stone(tab)
  land_and_cut(tab)
  expect tab.has_text(css(".record"), "melted away")
  expect_steady(tab, [(320, 568), (801, 545), (1280, 800)])
}
