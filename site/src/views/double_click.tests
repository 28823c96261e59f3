import test_tabs { css, wait }
import ../helpers { followed, open_storm }

with test_tabs

test "a double click that confirms a storm doesn't reach a speck that's behind the dialog" {
  set_time_limit(2m)
  tab = open_storm()
  tab.click("Dive in: Cloud base")
  wait(6s)

  // A droplet is behind the button about one time in five.
  for _ in 0..8 {
    tab.click("Change the storm")
    wait(1s)
    tab.double_click("Make this storm")
    wait(1s)
    expect followed(tab).is_empty() and tab.count(css("dialog")) == 0
  }
}
