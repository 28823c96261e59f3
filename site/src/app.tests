import test_tabs { BrowserTab, css, open_tab, wait }

with test_tabs

const storm = css("#storm")

fn open_storm() -> BrowserTab {
  tab = open_tab("/")
  tab.resize(1280, 800)
  tab.set_frame_rate(4)
  wait(1s)
  tab
}

test "the cloud is painted, and zooming goes inside it" {
  tab = open_storm()
  sunlit_top = tab.color_at(storm, 330.0, 175.0)
  expect sunlit_top.r > 150
  tab.point_at(storm, 400.0, 400.0)
  for _ in 0..10 { tab.scroll_by(storm, 0.0, -300.0) }
  wait(1s)
  expect tab.color_at(storm, 330.0, 175.0).r < 110
}

test "the freezing level is drawn at 4 km, far from the storm" {
  tab = open_storm()

  // The ground is at 704 pixels, and a kilometer is 39.15 of them. The line is dashed.
  columns = List.filled_by(12, i => 840 + i)
  expect columns.any(x => tab.color_at(storm, F64(x), 547.0).g > 170)
  expect columns.all(x => tab.color_at(storm, F64(x), 551.0).g < 170)
}
