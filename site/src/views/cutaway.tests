import test_tabs { css, wait }
import ../helpers { cut_stone, followed, hail_tour, open_storm, row, take_hail_tour }

with test_tabs

test "Escape closes the cut but keeps the stone, and the next stone is cut afresh" {
  set_time_limit(2m)
  tab = cut_stone(1)
  tab.click(row(10))
  tab.press("escape")
  expect not tab.is_visible("Inside your hailstone")
    and followed(tab) == ["Hailstone", "26 mm wide"]

  tab.click("Find another")
  tab.click(hail_tour)
  expect not tab.is_visible("Cut it open")
  tab.click("Skip to the end")
  tab.resize(1900, 800)
  tab.double_click("Cut it open")
  expect tab.is_visible("It's 35 mm wide, the size of a walnut, with 11 layers.")
  expect tab.count(css(".record li")) == 11 and tab.count(css(".record [aria-pressed=true]")) == 0
}

test "holding Escape closes the cut without letting go of the stone" {
  set_time_limit(2m)
  tab = cut_stone(1)
  tab.key_down("escape")
  wait(500ms)
  tab.key_repeat("escape")
  tab.key_up("escape")
  expect followed(tab) == ["Hailstone", "26 mm wide"]
}

test "the panel and the cut stone both give the width of a landed stone's ice" {
  set_time_limit(2m)
  tab = open_storm()
  take_hail_tour(tab, 4)
  tab.click("Skip to the end")
  expect followed(tab) == ["Hailstone", "23 mm wide"]
  tab.click("Cut it open")
  expect tab.is_visible(
    "It's 23 mm wide, the size of a cherry, with 8 layers. Another 1 melted away."
  )
}
