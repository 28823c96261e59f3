import test_tabs { css }
import ../helpers { change_storm, followed, hail_tour, open_storm, tally }

with test_tabs

test "the page opens with its storm's tally, and its widest stone can be followed from birth" {
  set_time_limit(2m)
  tab = open_storm()
  expect tab.texts(css(".tally dt"))
    == ["Hail", "Graupel", "Snow", "Rain", "Dried up", "Blown away"]
  expect tally(tab) == "71 0 0 127 1 101" and tab.is_visible("Widest hail: 37 mm")
  tab.click("Pause")
  tab.click("Follow the widest")
  expect tab.is_visible("Around it, 0:00 into its life") and tab.is_visible("Pause")
  tab.click("Skip to the end")
  expect tab.is_visible("Around it, 79:12 into its life")
  tab.click("Cut it open")
  expect tab.is_visible(
    "It's 37 mm wide, the size of a walnut, with 16 layers. Another 2 melted away."
  )

  // That took no turn of the tour, whose first droplet is still 2755.
  tab.click("Close")
  tab.click("Find another")
  tab.click(hail_tour)
  tab.click("Skip to the end")
  expect followed(tab) == ["Hailstone", "26 mm wide"]
}

test "the note that no snow comes has room above the tally, which stays where it was" {
  set_time_limit(2m)
  tab = open_storm()
  tab.resize(each(1280, 390), 800)
  distance = tab.bounding_box(css("#falls")).y - tab.bounding_box(css(".tours")).y
  change_storm(tab, "Weak, Moist, Summer")
  expect tab.is_visible("No snow comes of these droplets.")
  (note, heading) = (tab.bounding_box(css("#lacking")), tab.bounding_box(css("#falls")))
  expect heading.y - (note.y + note.height) >= 14.0
  expect heading.y - tab.bounding_box(css(".tours")).y == distance
}
