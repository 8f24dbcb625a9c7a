import test_tabs { css, in_row, role, wait }
import ./helpers/readings { clock_text }
import ./helpers/steps { choose, open_voyage, wind_to }
import ./rules/clock { tick_at }

with test_tabs

test "the manifest lists everyone but him, and a name leads to their room" {
  tab = open_voyage(1)
  wind_to(tab, tick_at(4, minute: 30))
  tab.click("Manifest")
  expect tab.count(css(".manifest button.link")) == 21
  expect tab.texts(in_row("Old Hobb", css("td")))
    == ["Old Hobb", "Night watchman", "73", "Galley", "making cocoa"]

  tab.click("Old Hobb")
  expect tab.count(role(:dialog)) == 0 and tab.texts(css(".compartment h2")) == ["Galley"]
}

test "the keys that the help lists do what it says" {
  tab = open_voyage(1)
  tab.click("How to play")
  expect tab.is_visible("Inspect the chosen room")
  tab.click("Close")

  tab.press("i")
  expect tab.count(css(".weight.inspected")) == 0
  choose(tab, "Galley")
  for key in ["i", "n", ".", ".", ","] { tab.press(key) }
  expect tab.count(css(".weight.inspected")) == 1 and clock_text(tab) == "08:40"
  tab.press("p")
  expect tab.count(role(:button, "Pause")) == 1
}

test "the page fits a phone, a tablet and a laptop, before and after he's found" {
  set_time_limit(120s)
  (width, height) = each((360, 740), (900, 1000), (1280, 720))
  tab = open_voyage(1)
  tab.resize(width, height)
  choose(tab, "Sail loft")
  expect not tab.overflows_horizontally(css("html"))
  tab.click("Open the locker")
  expect tab.is_visible("Found him!") and not tab.overflows_horizontally(css("html"))
}

test "tabbing to a room that's out of view brings it into view" {
  tab = open_voyage(1)
  tab.set_frame_rate(10)
  tab.click("Zoom in")
  tab.click("Zoom in")
  tab.focus(role(:button, "Officers' cabin"))
  tab.press("tab")
  wait(1s)
  expect tab.bounding_box(role(:button, "Mooring room")).overlaps(tab.bounding_box(css(".stage")))
}

test "the help says when the cat will come" {
  tab = open_voyage(1)
  expect tab.is_disabled("Ask the cat")
  tab.click("How to play")
  expect tab.has_text(role(:dialog), "Once you know his frame")
}

test "the help explains the smoke, the chalk and its keys, and the fourth star" {
  tab = open_voyage(1)
  tab.click("How to play")
  for words in [
    "candle smoke",
    "Chalk a cross in it",
    "Chalk a ring in it",
    "For the fourth star",
  ] {
    expect tab.has_text(role(:dialog), words)
  }
}

test "whatever hovering says, the help says too" {
  tab = open_voyage(1)
  choose(tab, "Galley")
  titled = tab.texts(css("[title]"))
  hints = titled.filter_map(name => tab.attribute(css("[title]", text: name), "title"))
  expect hints.size == titled.size > 0

  tab.click("How to play")
  expect hints.filter(hint => not tab.has_text(role(:dialog), hint)) == []
}

test "the manifest has room to say who looks after the oil drum" {
  tab = open_voyage(77)
  tab.resize(1440, 900)
  tab.click("Manifest")
  expect not tab.overflows_horizontally(css(".manifest td", text: "Care of Mags Tanaka"))
}

test "in any window and at any hour, no words of the manifest are cut off" {
  set_time_limit(300s)
  (width, height) = each((1440, 900), (900, 1000), (360, 740))
  tab = open_voyage(77)
  tab.resize(width, height)
  var cut_at = List<Int>()
  for hour in 0..24 {
    wind_to(tab, tick_at(hour, minute: 10))
    tab.click("Manifest")
    if tab.overflows_horizontally(css(".manifest :is(th, td, button)")) { cut_at.push(hour) }

    // Only a phone has to scroll the table sideways.
    if width > 360 {
      expect not tab.overflows_horizontally(css(".manifest :has(table)"))
    }

    tab.click("Close")
  }

  expect cut_at == []
}

test "the space bar chooses the room that has the focus" {
  tab = open_voyage(77)
  tab.press_in(role(:button, "Galley"), "space")
  expect tab.texts(css(".compartment h2")) == ["Galley"]
}

test "the manifest sorts by weight, one way and then the other" {
  tab = open_voyage(77)
  tab.click("Manifest")
  for (first, last) in [("Case of hats", "Steamer trunk"), ("Steamer trunk", "Case of hats")] {
    tab.click(role(:button, "Kg"))
    names = tab.texts(css(".manifest button.link"))
    expect names.size == 21 and names[0] == first and names[20] == last
  }
}
