// The manifest's sheet.
import test_tabs { css, in_row, role }
import ./helpers/steps { open_voyage, wind_to }
import ./rules/clock { tick_at }

with test_tabs

test "the manifest lists everyone but him, and a name leads to their room" {
  tab = open_voyage(1)
  wind_to(tab, tick_at(4, minute: 30))
  tab.click("Manifest")
  expect tab.count(css(".manifest button.link")) == 21
  expect tab.texts(in_row("Old Hobb", css("td")))
    == ["Old Hobb", "Night watchman", "73", "Galley", "making cocoa"]

  tab.click("Old Hobb")
  expect tab.count(role(:dialog)) == 0 and tab.texts(css(".compartment h2")) == ["Galley"]
}

test "the manifest sorts by weight, one way and then the other" {
  tab = open_voyage(77)
  tab.click("Manifest")
  for (first, last) in [("Case of hats", "Steamer trunk"), ("Steamer trunk", "Case of hats")] {
    tab.click(role(:button, "Kg"))
    names = tab.texts(css(".manifest button.link"))
    expect names.size == 21 and names[0] == first and names[20] == last
  }
}

test "the manifest has room to say who looks after the oil drum" {
  tab = open_voyage(77)
  tab.resize(1440, 900)
  tab.click("Manifest")
  expect not tab.overflows_horizontally(css(".manifest td", text: "Care of Mags Tanaka"))
}

test "in any window and at any hour, no words of the manifest are cut off" {
  set_time_limit(300s)
  (width, height) = each((1440, 900), (900, 1000), (360, 740))
  tab = open_voyage(77)
  tab.resize(width, height)
  var cut_at = List<Int>()
  for hour in 0..24 {
    wind_to(tab, tick_at(hour, minute: 10))
    tab.click("Manifest")
    if tab.overflows_horizontally(css(".manifest :is(th, td, button)")) { cut_at.push(hour) }

    // Only a phone has to scroll the table sideways.
    if width > 360 {
      expect not tab.overflows_horizontally(css(".manifest :has(table)"))
    }

    tab.click("Close")
  }

  expect cut_at == []
}
