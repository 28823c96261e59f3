import test_tabs { BrowserTab, css, open_tab, wait }

with test_tabs

const storm = css("#storm")

fn open_storm() -> BrowserTab {
  tab = open_tab("/")
  tab.resize(1280, 800)
  tab.set_frame_rate(4)
  wait(1s)
  tab
}

fn readings(tab: BrowserTab) -> List<Text> { tab.texts(css(".readings dd")) }

fn scale(tab: BrowserTab) -> List<Text> { tab.texts(css(".scale")) }

test "the cloud is painted, and zooming goes inside it" {
  tab = open_storm()
  sunlit_top = tab.color_at(storm, 330.0, 175.0)
  expect sunlit_top.r > 150
  for _ in 0..10 { tab.scroll_by(storm, 0.0, -300.0) }
  wait(1s)
  expect tab.color_at(storm, 330.0, 175.0).r < 110
}

test "the freezing level is drawn at 4 km, far from the storm" {
  tab = open_storm()

  // The ground is at 704 pixels, and a kilometer is 39.15 of them. The line is dashed.
  columns = List.filled_by(12, i => 840 + i)
  expect columns.any(x => tab.color_at(storm, F64(x), 547.0).g > 170)
  expect columns.all(x => tab.color_at(storm, F64(x), 551.0).g < 170)
}

test "the panel reads the air under the pointer" {
  tab = open_storm()

  // This is 6 km up in clear air, where it's 28 − 6 × 7 degrees.
  tab.point_at(storm, 880.0, 469.0)
  expect readings(tab) == ["6.0 km", "−14 °C", "Level", "37% humidity"]
  tab.point_at(storm, 880.0, 100.0)
  expect tab.texts(css(".found li")) == ["Clear air"]
  tab.point_at(storm, 880.0, 720.0)
  expect tab.is_visible("That's solid ground.")
}

test "a pin dives to its place, and the inset leads back out" {
  tab = open_storm()
  expect scale(tab) == ["2 km"]
  before = readings(tab)
  tab.click("Dive in: Anvil")
  wait(6s)
  expect readings(tab) == ["10.7 km", "−47 °C", "Level", "Vapor only"]
  expect tab.texts(css(".found li")) == ["Ice crystals", "Snow", "Graupel"]

  // 800 pixels show 16 mm, so a millimeter is 50 of them.
  expect scale(tab) == ["1 mm"] and tab.bounding_box(css(".scale span")).width == 50.0
  tab.click("Whole storm")
  wait(7s)
  expect scale(tab) == ["2 km"] and readings(tab) == before
}

test "the slider and the keys zoom, and a drag moves what's under the pointer" {
  tab = open_storm()
  tab.type("Zoom", "200")
  expect scale(tab) == ["10 µm"]
  tab.press_in(storm, "0")
  expect scale(tab) == ["2 km"] and tab.value("Zoom") == "0"
  tab.type("Zoom", "20")
  tab.point_at(storm, 300.0, 300.0)
  grabbed = readings(tab)
  tab.pointer_down()
  tab.point_at(storm, 500.0, 600.0)
  tab.pointer_up()
  expect readings(tab) == grabbed
  tab.point_at(storm, 300.0, 300.0)
  expect readings(tab) != grabbed
}
