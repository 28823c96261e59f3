import test_tabs { wait }
import ../helpers { hail_tour, moment, open_storm }

with test_tabs

test "a second is six in the storm at Slow, and two minutes at Fast" {
  set_time_limit(2m)
  tab = open_storm()
  tab.click("Slow")
  tab.click(hail_tour)
  wait(10s)
  expect moment(tab) == "Cloud droplet, 115 µm wide, 1:00"
  tab.click("Fast")
  wait(2s)
  expect moment(tab) == "Graupel, 735 µm wide, 5:00"
}
