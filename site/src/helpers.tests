// What the page tests share.
import test_tabs { BrowserTab, TestColor, css, open_tab, wait }
import ./rules/point { Point }
import ./rules/speck { Speck }

pub const picture = css("#storm")

// The picture is then 920 by 800. A low frame rate keeps long journeys quick to test.
pub fn open_storm() -> BrowserTab {
  tab = open_tab("/")
  tab.resize(1280, 800)
  tab.set_frame_rate(4)
  wait(1s)
  tab
}

pub fn readings(tab: BrowserTab) -> List<Text> { tab.texts(css(".readings dd")) }

pub fn scale(tab: BrowserTab) -> List<Text> { tab.texts(css(".scale")) }

// The followed speck's name and width.
pub fn followed(tab: BrowserTab) -> List<Text> { tab.texts(css(".speck header > *")) }

// Where the first hail tour's droplet is every two minutes while it's hail, until it's nearly down.
pub fn first_stones_places() -> List<Point> {
  var speck = Speck.born(2755), places = List<Point>()
  while speck.fate is none {
    if speck.body.form() == :hail and speck.ticks % 60 == 0 and speck.at.y > 1_000.0 {
      places.push(speck.at)
    }

    speck.tick()
  }

  expect places.size >= 8
  places
}

// A path is yellow where its speck was hail. It's thin, so some of what's behind shows through.
pub fn is_hail_yellow(color: TestColor) -> Bool { color.r > 150 and color.r > color.b + 30 }
