// What the page tests share.
import test_tabs { BrowserTab, css, open_tab, wait }

pub const picture = css("#storm")

// The picture is then 920 by 800. A low frame rate keeps long journeys quick to test.
pub fn open_storm() -> BrowserTab {
  tab = open_tab("/")
  tab.resize(1280, 800)
  tab.set_frame_rate(4)
  wait(1s)
  tab
}

pub fn readings(tab: BrowserTab) -> List<Text> { tab.texts(css(".readings dd")) }

pub fn scale(tab: BrowserTab) -> List<Text> { tab.texts(css(".scale")) }

// The followed speck's name and width.
pub fn followed(tab: BrowserTab) -> List<Text> { tab.texts(css(".speck header > *")) }
