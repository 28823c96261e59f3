import test_tabs { BrowserTab, css, open_tab, wait }

with test_tabs

const storm = css("#storm")

fn open_storm() -> BrowserTab {
  tab = open_tab("/")
  tab.resize(1280, 800)
  tab.set_frame_rate(4)
  wait(1s)
  tab
}

test "the cloud is painted, and zooming goes inside it" {
  tab = open_storm()
  sunlit_top = tab.color_at(storm, 330.0, 175.0)
  expect sunlit_top.r > 150
  tab.point_at(storm, 400.0, 400.0)
  for _ in 0..10 { tab.scroll_by(storm, 0.0, -300.0) }
  wait(1s)
  expect tab.color_at(storm, 330.0, 175.0).r < 110
}
