// What the page tests share.
import test_tabs { BrowserTab, TestColor, css, open_blank_tab, wait }
import ./rules/camera { looking_at }
import ./rules/census { Census }
import ./rules/motes
import ./rules/places { Place }
import ./rules/point { Point }
import ./rules/speck { Speck }
import ./rules/world { World }

import ./rules/storm { Storm, opening_storm }

pub const picture = css("#storm")
pub const small_map = css(".inset canvas")
pub const route = css("#route")
pub const face = css("#face")
pub const hail_tour = "Follow a droplet that becomes hail"
pub const rain_tour = "Follow a droplet that becomes rain"
pub const snow_tour = "Follow a droplet that becomes snow"
pub const watch = "Watch it grow"

// A low frame rate keeps long journeys quick to test.
pub fn open_at(width: Int, height: Int, has_touch: Bool = false) -> BrowserTab {
  tab = open_blank_tab()
  if has_touch { tab.add_touch_screen() }
  tab.resize(width, height)
  tab.visit("/")
  tab.set_frame_rate(4)
  wait(1s)
  tab
}

// The picture is then 920 by 800.
pub fn open_storm() -> BrowserTab { open_at(1280, 800) }

pub type Input = mouse | keyboard | finger

pub fn press(tab: BrowserTab, button: Str, input: Input) {
  match input {
    :mouse => tab.click(button)
    :keyboard => tab.press_in(button, "enter")
    :finger => tab.tap(button)
  }
}

// Clicks this pixel of an element.
pub fn click_at(tab: BrowserTab, target: Str, pixel: Point) {
  tab.point_at(target, pixel.x, pixel.y)
  tab.pointer_down()
  tab.pointer_up()
}

// Lets go of the Hail tour's droplets until it comes to this turn, which counts from 1.
pub fn take_hail_tour(tab: BrowserTab, turn: Int) {
  tab.click(hail_tour)
  for _ in 1..turn {
    tab.click("Let go")
    tab.click(hail_tour)
  }
}

// Skips to the end of the followed hailstone's journey, and waits for the stone to swing open.
pub fn land_and_cut(tab: BrowserTab, input: Input = :mouse) {
  press(tab, "Skip to the end", input)

  // One button takes the other's place, so a quick second tap would count as a double tap.
  if input == :finger { wait(1s) }
  press(tab, "Cut it open", input)
  wait(2s)
}

// Opens the page, and cuts the stone that the Hail tour gives at this turn.
pub fn cut_stone(turn: Int) -> BrowserTab {
  tab = open_storm()
  take_hail_tour(tab, turn)
  land_and_cut(tab)
  tab
}

// The cut stone's row for a stage. `number` counts from 1.
pub fn row(number: Int) -> Text { css(".record li:nth-child({number}) button") }

// The number on the chosen row, if there is one.
pub fn chosen(tab: BrowserTab) -> List<Text> {
  tab.texts(css(".record [aria-pressed=true] .swatch"))
}

// The pixel of the cut face that's this share of the way from its center to its right edge.
pub fn face_pixel(tab: BrowserTab, share: F64) -> Point {
  side = tab.bounding_box(face).width
  Point { x: side * (0.5 + 0.45 * share), y: side / 2.0 }
}

pub fn readings(tab: BrowserTab) -> List<Text> { tab.texts(css(".readings dd")) }

pub fn scale(tab: BrowserTab) -> List<Text> { tab.texts(css(".scale")) }

// The counts of hail, graupel, snow, rain, dried up and blown away.
pub fn tally(tab: BrowserTab) -> Text { tab.texts(css(".tally dd")).join(" ") }

pub fn storm_name(tab: BrowserTab) -> List<Text> { tab.texts(css(".storm-name")) }

// `name` is the three settings, as in "Weak, Moist, Summer".
pub fn confirm_storm(tab: BrowserTab, name: Str) {
  tab.click("Change the storm")
  for setting in name.split_text(", ") { tab.click(setting) }
  tab.click("Make this storm")
}

// The same, and then waits for it to be built.
pub fn change_storm(tab: BrowserTab, name: Str) {
  confirm_storm(tab, name)
  wait(1s)
}

pub const try_again = "Try it in another storm"

pub fn try_in(tab: BrowserTab, name: Str) {
  tab.click(try_again)
  for setting in name.split_text(", ") { tab.click(setting) }
  tab.click("Start it there")
}

pub fn tries(tab: BrowserTab) -> List<Text> { tab.texts(css(".tries li")) }

// The followed speck's name and width.
pub fn followed(tab: BrowserTab) -> List<Text> { tab.texts(css(".speck header > *")) }

// The followed speck's name, width and age.
pub fn moment(tab: BrowserTab) -> Text {
  age = tab.texts(css("#around"))[0].split_text(" ").list()[2]
  "{followed(tab).join(", ")}, {age}"
}

// What the panel says is happening to the followed speck, or how it ended.
pub fn news(tab: BrowserTab) -> Text { tab.texts(css(".news"))[0] }

// Presses a button that follows a droplet, skips to the end, and gives that moment.
pub fn follow_to_end(tab: BrowserTab, button: Str) -> Text {
  tab.click(button)
  tab.click("Skip to the end")
  moment(tab)
}

// Where the first hail tour's droplet is every two minutes while it's hail, until it's nearly down.
pub fn first_stones_places() -> List<Point> {
  var speck = Speck.born(opening_storm, 2755), places = List<Point>()
  while speck.fate is none {
    if speck.body.form() == :hail and speck.ticks % 60 == 0 and speck.at.y > 1_000.0 {
      places.push(speck.at)
    }

    speck.tick()
  }

  expect places.size >= 8
  places
}

// A path is yellow where its speck was hail. It's thin, so some of what's behind shows through.
pub fn is_hail_yellow(color: TestColor) -> Bool { color.r > 150 and color.r > color.b + 30 }

// A map marks the stage that's shown in this color.
pub fn is_amber(color: TestColor) -> Bool { color.r > 245 and 175 < color.g < 195 }

// Locks onto a hailstone that the close-up adds, and leaves the storm paused.
pub fn meet_nursery_stone(tab: BrowserTab) {
  tab.click("Dive in: Hail nursery")
  wait(6s)
  tab.click("Pause")
  click_at(tab, picture, Point { x: 619.0, y: 328.0 })
  expect followed(tab)[0] == "Hailstone" and tab.is_visible("Around it, 66:56 into its life")
}

pub const borrowed_note =
  "Its past up to 66:56 is borrowed from a speck like it that passed nearby, and is drawn dashed."

// Some of the places where that stone was hail, before it was met and afterward.
pub fn nursery_stones_places(storm: Storm = opening_storm) -> (List<Point>, List<Point>) {
  camera = looking_at(Place.nursery.at(), Place.nursery.span, size: Point { x: 920.0, y: 800.0 })
  all = motes.in_view(World { storm, census: Census(storm, 300), clock: 7.0 }, camera)
  var journey = all.first_where(it => it.seed == 2_133_079_982)?.journey() else panic("it's there")
  met = journey.speck.seconds()
  journey.travel(1_000)
  steps = journey.path.filter(
    step => step.form == :hail and step.second % 14 == 0 and step.at.y > 1_000.0
  )
  (
    steps.filter(step => step.second < met).map(step => step.at),
    steps.filter(step => step.second >= met).map(step => step.at),
  )
}

pub type Line = missing | dashed | solid

// How a hailstone's path is drawn through these pixels.
pub fn line_through(tab: BrowserTab, canvas: Str, pixels: [Point]) -> Line {
  expect pixels.size >= 20
  painted = pixels.count(at => is_hail_yellow(tab.color_at(canvas, at.x, at.y)))
  if painted == pixels.size { return :solid }
  if pixels.size / 3 < painted < pixels.size * 9 / 10 { :dashed } else { :missing }
}

// Where these places are on one of the two maps.
pub fn map_pixels(tab: BrowserTab, map: Str, places: [Point]) -> List<Point> {
  box = tab.bounding_box(map)
  places.map(at => Point {
    x: box.width * at.x / 26_000.0,
    y: box.height * 0.96 * (1.0 - at.y / 15_000.0),
  })
}

// The colors that one of the two maps has at these places.
pub fn map_colors(tab: BrowserTab, map: Str, places: [Point]) -> List<TestColor> {
  map_pixels(tab, map, places).map(at => tab.color_at(map, at.x, at.y))
}
