// Playing by the keyboard. The keys that chalk a room are in chalk.tests.
import test_tabs { css, role }
import ./helpers/readings { clock_text }
import ./helpers/steps { choose, open_voyage }

with test_tabs

test "the keys that the help lists do what it says" {
  tab = open_voyage(1)
  tab.click("How to play")
  expect tab.is_visible("Inspect the chosen room")
  tab.click("Close")

  tab.press("i")
  expect tab.count(css(".weight.inspected")) == 0
  choose(tab, "Galley")
  for key in ["i", "n", ".", ".", ","] { tab.press(key) }
  expect tab.count(css(".weight.inspected")) == 1 and clock_text(tab) == "08:40"
  tab.press("p")
  expect tab.count(role(:button, "Pause")) == 1
}

test "a room can be chosen by the keyboard, or by its weight in the diagram" {
  tab = open_voyage(1)
  tab.press_in(role(:button, "Galley"), "enter")
  expect tab.texts(css(".compartment h2")) == ["Galley"]
  tab.click(css(".weight[data-room=bridge]"))
  expect tab.texts(css(".compartment h2")) == ["Bridge"]
}

test "the space bar chooses the room that has the focus" {
  tab = open_voyage(77)
  tab.press_in(role(:button, "Galley"), "space")
  expect tab.texts(css(".compartment h2")) == ["Galley"]
}
