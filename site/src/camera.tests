// Panning the ship during a search. What the camera does after one is in replay.tests.
import test_tabs { css, role, wait }
import ./helpers/steps { choose, open_voyage }

with test_tabs

test "dragging the ship pans it, and doesn't choose the room under the pointer" {
  tab = open_voyage(1)
  tab.click("Zoom in")
  wait(1s)
  before = tab.bounding_box(role(:button, "Gallery"))
  tab.point_at(role(:button, "Gallery"), 40.0, 40.0)
  tab.pointer_down()
  tab.point_at(role(:button, "Gallery"), 140.0, 40.0)
  tab.pointer_up()
  expect tab.bounding_box(role(:button, "Gallery")).x > before.x + 50.0
  expect tab.texts(css(".compartment h2")) == ["Choose a compartment"]

  choose(tab, "Gallery")
  expect tab.texts(css(".compartment h2")) == ["Gallery"]
}

test "tabbing to a room that's out of view brings it into view" {
  tab = open_voyage(1)
  tab.set_frame_rate(10)
  tab.click("Zoom in")
  tab.click("Zoom in")
  tab.focus(role(:button, "Officers' cabin"))
  tab.press("tab")
  wait(1s)
  expect tab.bounding_box(role(:button, "Mooring room")).overlaps(tab.bounding_box(css(".stage")))
}
