// Showing and choosing a stage of the cut stone, by its ring or its row.
import test_tabs { BoundingBox, BrowserTab, css, wait }
import ../helpers {
  chosen, cut_stone, face, face_pixel, followed, hail_tour, land_and_cut, meet_nursery_stone,
  moment, open_at, open_storm, press, readings, route, row, try_in, watch,
}
import ../rules/journey { Journey }
import ../rules/rings { rings }
import ../rules/storm { Storm, opening_storm }

with test_tabs

// How far out the middle of the first stone's fourth ring is.
const fourth_ring = 0.103

fn expect_fourth_stage(tab: BrowserTab) {
  wait(1s)
  expect moment(tab) == "Graupel, 1.1 mm wide, 6:22" and tab.is_visible("Play")
  expect tab.texts(css(".controls [aria-pressed=true]")) == ["Fast"]
}

fn expect_no_choice(tab: BrowserTab) {
  expect chosen(tab).is_empty() and tab.is_disabled(watch)
  expect tab.texts(css("#choice")) == ["Choose a ring or a stage."]
}

fn expect_shown(tab: BrowserTab, number: Int) {
  expect tab.texts(css("figcaption b"))[0].starts_with("{number}.")
  expect tab.texts(css("footer small")) == ["Click to choose stage {number}."]
}

test "crossing the list or resting on it shows a stage, and only a click chooses it" {
  set_time_limit(2m)
  tab = open_storm()
  for button in [hail_tour, "Fast"] { tab.click(button) }
  land_and_cut(tab)
  for number in 1..=10 { tab.hover(row(number)) }
  expect_no_choice(tab)
  tab.hover(row(4))
  wait(2s)
  expect_shown(tab, 4)
  expect_no_choice(tab)

  tab.click(row(4))
  tab.hover(row(8))
  wait(2s)
  expect_shown(tab, 8)
  tab.hover(row(4))
  expect chosen(tab) == ["4"] and tab.texts(css("footer small")).is_empty()
  tab.hover(row(8))
  tab.click(watch)
  expect_fourth_stage(tab)
}

test "a mouse keeps the ring that it clicked, whether it crosses others or stops on them" {
  set_time_limit(2m)
  delay = each(100ms, 500ms)
  tab = open_storm()
  for button in [hail_tour, "Fast"] { tab.click(button) }
  land_and_cut(tab)
  ring = face_pixel(tab, fourth_ring)
  tab.point_at(face, ring.x, ring.y)
  wait(delay)
  expect_no_choice(tab)
  tab.pointer_down()
  tab.pointer_up()

  // What it crosses is still shown.
  for (further, number) in [(10.0, 5), (35.0, 6), (75.0, 7), (150.0, 8), (160.0, 8), (170.0, 8)] {
    tab.point_at(face, ring.x + further, ring.y)
    wait(delay)
    expect chosen(tab) == ["4"] and tab.texts(css("figcaption b"))[0].starts_with("{number}.")
  }

  for number in 5..=8 {
    tab.hover(row(number))
    wait(delay)
    expect chosen(tab) == ["4"] and tab.is_visible("Click to choose stage {number}.")
  }

  tab.hover(watch)
  wait(1s)
  expect tab.texts(css("figcaption b"))[0].starts_with("4.")
  tab.click(watch)
  expect_fourth_stage(tab)
}

test "a press that slides off a row or onto the stone isn't a click, and nor is a right click" {
  set_time_limit(2m)
  tab = cut_stone(1)
  tab.click(row(4))
  for (from, to) in [(row(6), row(8)), (route, face)] {
    tab.drag(from, to)
    expect chosen(tab) == ["4"]
  }

  for target in [row(6), face] {
    tab.right_click(target)
    expect chosen(tab) == ["4"]
  }
}

test "a stage is chosen and watched by the keyboard alone, and that takes no turn of the tour" {
  set_time_limit(2m)
  tab = open_storm()
  for button in [hail_tour, "Fast"] { press(tab, button, :keyboard) }
  land_and_cut(tab, input: :keyboard)
  expect chosen(tab).is_empty()
  for key in ["tab", "end", "home", "up", "down", "down", "down"] { tab.press(key) }
  expect chosen(tab) == ["4"] and tab.is_visible("↑ and ↓ choose another.")
  for key in ["tab", "shift+tab", "tab"] { tab.press(key) }
  expect tab.is_focused(watch) and tab.is_visible("Stage 4, from 6:22")
  tab.press("enter")
  expect_fourth_stage(tab)
  tab.press("space")
  expect tab.is_visible("Pause")

  // This is how droplet 2147 lands.
  tab.click("Let go")
  tab.click(hail_tour)
  land_and_cut(tab)
  expect tab.is_visible("It's 35 mm wide, the size of a walnut, with 11 layers.")
}

test "a list that scrolls under a still mouse goes on showing the keyboard's choice" {
  set_time_limit(2m)
  tab = cut_stone(1)
  tab.resize(1280, 600)
  tab.click(row(2))
  tab.press("end")
  wait(1s)
  expect chosen(tab) == ["10"] and tab.texts(css("figcaption b"))[0].starts_with("10.")
}

test "on a phone Watch it grow is always in view, and a swipe across the rings chooses none" {
  set_time_limit(2m)
  tab = open_at(390, 780, has_touch: true)
  for target in [hail_tour, "Fast"] { tab.tap(target) }
  land_and_cut(tab, input: :finger)
  button = tab.bounding_box(watch)
  expect button.y + button.height < 780.0 and not tab.overflows_horizontally(css("dialog"))
  ring = face_pixel(tab, fourth_ring)
  tab.finger_down(face, ring.x + 20.0, ring.y)
  tab.finger_up()
  expect chosen(tab) == ["6"]

  tab.finger_down(face, ring.x, ring.y + 100.0)
  tab.finger_move(face, ring.x, ring.y)
  tab.cancel_touch()
  wait(1s)
  expect chosen(tab) == ["6"]

  tab.tap(row(4))
  tab.tap(watch)
  expect_fourth_stage(tab)
}

test "each of a hen's egg's 31 layers can be pointed at and chosen" {
  set_time_limit(2m)
  tab = open_storm()
  tab.click(hail_tour)
  tab.click("Skip to the end")
  try_in(tab, "Violent")
  land_and_cut(tab)
  expect tab.is_visible(
    "It's 57 mm wide, the size of a hen's egg, with 31 layers. Another 5 melted away."
  )

  all = rings(
    Journey.retraced(Storm { ..opening_storm, updraft: :violent }, 2755, 5_000).speck.body.ice
  )
  for ring in all {
    middle = face_pixel(tab, F64(ring.inner + ring.outer) / 2.0 / F64(all[30].outer))
    tab.point_at(face, middle.x, middle.y)
    expect tab.texts(css("footer small")) == ["Click to choose stage {ring.stage + 1}."]
    tab.pointer_down()
    tab.pointer_up()
    expect chosen(tab) == ["{ring.stage + 1}"]
  }
}

test "a click takes the ring that's shown, though its caption is a long one" {
  set_time_limit(2m)
  tab = cut_stone(2)
  tab.resize(820, 900)
  box = tab.bounding_box(face)
  tab.point_at(face, box.width / 2.0, box.height / 2.0 - 19.0)
  wait(500ms)
  expect tab.texts(css("figcaption b")) == ["5. Frost."]
  tab.pointer_down()
  tab.pointer_up()
  expect tab.texts(css("#choice")) == ["Stage 5, from 13:16"]
  tab.click(watch)
  wait(1s)
  expect followed(tab) == ["Graupel", "1.9 mm wide"] and readings(tab)[..2] == ["7.5 km", "−24 °C"]
  expect tab.is_visible("Around it, 13:16 into its life")
}

test "a click takes the ring that's shown, after the stone has scrolled under a still mouse" {
  set_time_limit(2m)
  tab = cut_stone(2)
  tab.resize(390, 800)
  tab.hover(face)
  expect tab.texts(css("figcaption b")) == ["1. Frozen drop."]
  tab.scroll_by(face, 0.0, 120.0)
  wait(1s)
  expect not tab.has_text(css("dialog footer"), "stage 1.")
  tab.pointer_down()
  shown = tab.texts(css("figcaption b"))
  tab.pointer_up()
  expect shown == ["11. Clear ice."] and tab.texts(css("figcaption b")) == shown
  expect tab.has_text(css("#choice"), "Stage 11,")
}

// Where everything in the dialog is, leaving out how far the dialog or its list has scrolled.
fn layout(tab: BrowserTab) -> List<BoundingBox> {
  parts = tab.bounding_boxes(css(".cutaway header, #face, #route, .record .stages"))
  rows = tab.bounding_boxes(css(".record .stage-row"))
  parts.map(box => BoundingBox { ..box, y: box.y - parts[0].y })
    + rows.map(box => BoundingBox { ..box, y: box.y - rows[0].y })
    + [BoundingBox { ..tab.bounding_box(css(".cutaway footer")), y: 0.0 }]
}

fn holds(outer: BoundingBox, inner: BoundingBox) -> Bool {
  outer.x <= inner.x <= outer.x + outer.width - inner.width
    and outer.y <= inner.y <= outer.y + outer.height - inner.height
}

// Points at each stage and then chooses it, in each of these windows.
fn expect_steady(tab: BrowserTab, windows: [(Int, Int)]) {
  for (width, height) in windows {
    tab.resize(width, height)
    before = layout(tab)
    for number in 1..=tab.count(css(".record li")) {
      tab.hover(row(number))
      expect layout(tab) == before
      footer = tab.bounding_box(css(".cutaway footer"))
      expect tab.bounding_boxes(css("footer p > *")).all(words => holds(footer, words))

      caption = tab.bounding_box(css("figcaption"))
      expect tab.texts(css("figcaption b"))[0].starts_with("{number}.")
      expect holds(tab.bounding_box(css("figure")), caption)
        and holds(caption, tab.bounding_box(css("figcaption small")))
        and not caption.overlaps(tab.bounding_box(face))
      tab.press_in(row(number), "enter")
      expect layout(tab) == before
    }

    stone = tab.bounding_box(face)
    expect stone.width == stone.height and stone.width >= 150.0
    expect holds(tab.bounding_box(css("figure")), stone)
  }
}

test "showing or choosing a stage moves nothing, and its caption is whole" {
  set_time_limit(5m)
  windows = each(
    [(360, 800), (390, 800), (420, 800), (320, 568)],
    [(801, 900), (820, 900), (834, 900), (801, 545)],
    [(844, 390), (600, 900), (1280, 600), (1920, 1080)],
  )
  expect_steady(cut_stone(2), windows)
}

test "showing or choosing a stage moves nothing in a stone with a borrowed past and lost layers" {
  set_time_limit(5m)
  tab = open_storm()
  meet_nursery_stone(tab)
  land_and_cut(tab)
  expect tab.has_text(css(".record"), "melted away")
  expect_steady(tab, [(320, 568), (801, 545), (1280, 800)])
}
