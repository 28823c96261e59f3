import test_tabs { wait }
import ../helpers { hail_tour, moment, open_storm, picture, scale, snow_tour }

with test_tabs

test "a second is six in the storm at Slow, and two minutes at Fast" {
  set_time_limit(2m)
  tab = open_storm()
  tab.click("Slow")
  tab.click(hail_tour)
  wait(10s)
  expect moment(tab) == "Cloud droplet, 115 µm wide, 1:00"
  tab.click("Fast")
  wait(2s)
  expect moment(tab) == "Graupel, 735 µm wide, 5:00"
}

test "a pause holds the journey still, but not the zoom" {
  set_time_limit(2m)
  tab = open_storm()
  tab.click(snow_tour)
  tab.click("Pause")
  wait(5s)
  expect tab.is_visible("Around it, 0:00 into its life") and scale(tab)[0].ends_with("µm")
  tab.press_in(picture, "space")
  wait(2s)
  expect tab.is_visible("Around it, 0:20 into its life")
}
