// The cat: when she'll come, the question that's asked first, and what she costs.
import test_tabs { BrowserTab, css, role, wait }
import ./helpers/answers { all_stars_but, the_nine, worst_rooms }
import ./helpers/boxes { fits_window, right }
import ./helpers/readings { paw_prints_at, rooms_with, stars }
import ./helpers/steps {
  ask_cat, catch_him, choose, inspect, open_by, open_locker, open_voyage, with_three_rings,
}
import ./rules/clock { tick_at }

with test_tabs

// She marks just the galley then.
const afternoon = tick_at(14, minute: 50)

fn phone_that_knows_his_frame() -> BrowserTab {
  tab = open_by(:touch, 77)
  tab.set_frame_rate(4)
  inspect(tab, the_nine)
  tab.resize(390, 844)
  tab
}

test "the cat waits for a sharp reading, marks where he could be, and costs two stars" {
  set_time_limit(120s)
  tab = open_voyage(1)
  inspect(tab, worst_rooms[..9])
  expect tab.is_disabled("Ask the cat") and tab.has_text(css(".advice"), "his 67 kg")
  inspect(tab, worst_rooms[9..])
  expect tab.count(css(".paw")) == 0 and tab.has_text(css(".advice"), "which deck?")

  ask_cat(tab)
  expect tab.has_text(css(".advice"), "paw prints")
  expect paw_prints_at(tab, tick_at(10)) == ["Laundry"]
  open_locker(tab, "Laundry")
  expect stars(tab) == all_stars_but([:without_cat, :whole_day], par: 10)
}

test "a tap on the cat asks first, names her two stars, and costs them only after a yes" {
  set_time_limit(180s)
  tab = phone_that_knows_his_frame()
  saved = tab.stored(:local, "search/77")
  tab.tap("Ask the cat")
  expect tab.stored(:local, "search/77") == saved
  expect tab.has_text(role(:dialog), "two stars: “Without the cat” and “His whole day”")
  expect fits_window(tab.bounding_box(role(:dialog)), 390.0, 844.0)
  expect not tab.overflows_horizontally(role(:dialog))

  wait(1s)
  if each(true, false) {
    tab.tap("Call her")
    expect paw_prints_at(tab, afternoon) == ["Galley"]
    catch_him(tab)
    expect stars(tab) == all_stars_but([:without_cat, :whole_day])
  } else {
    tab.tap("Not now")
    expect paw_prints_at(tab, afternoon) == []
    tab.reload()
    expect paw_prints_at(tab, afternoon) == [] and tab.stored(:local, "search/77") == saved
    catch_him(tab)
    expect stars(tab) == all_stars_but([:whole_day])
  }
}

test "however the page is scrolled, more taps on the cat or her neighbor can't land on the yes" {
  set_time_limit(180s)
  tab = phone_that_knows_his_frame()
  tab.tap("Ask the cat")
  for width in [320, 390, 600, 759, 760, 820, 1100, 1440] {
    tab.resize(width, 844)
    yes = tab.bounding_box("Call her")
    for button in tab.bounding_boxes(css(".timeline > button")) {
      expect (width, right(yes) < button.x) == (width, true)
    }
  }
}

test "no key changes the search while she's asked about, and Escape, Enter and Back decline" {
  set_time_limit(180s)
  tab = open_voyage(76)
  tab.set_frame_rate(4)
  tab.click("New voyage")
  inspect(tab, the_nine)
  choose(tab, "Bridge")
  saved = tab.stored(:local, "search/77")
  for way_out in ["escape", "enter", "back"] {
    tab.click("Ask the cat")
    for key in ["i", "x", "o"] { tab.press(key) }
    expect tab.count(role(:dialog)) == 1
    if way_out == "back" { tab.back() } else { tab.press(way_out) }
    expect tab.count(role(:dialog)) == 0 and tab.stored(:local, "search/77") == saved
    wait(1s)
  }

  expect tab.is_visible("Voyage 76") and tab.stored(:local, "search/76") is none
}

test "a yes to the cat costs nothing if another tab has caught him meanwhile" {
  set_time_limit(180s)
  (one, other) = (open_voyage(77), open_voyage(77))
  inspect(one, the_nine)
  one.click("Ask the cat")
  catch_him(other)
  one.click("Call her")
  for tab in [one, other, one, other] {
    expect stars(tab) == all_stars_but([:whole_day])
    tab.reload()
  }
}

test "the shortcuts still work once she has come" {
  set_time_limit(180s)
  tab = phone_that_knows_his_frame()
  ask_cat(tab)
  tab.press("x")
  expect rooms_with(tab, ".chalk-cross") == ["Wireless room"]
}

test "the cat costs two stars, as her hint says" {
  set_time_limit(120s)
  tab = with_three_rings()

  // The promenade is next again, and a double click on it would zoom in.
  wait(1s)
  inspect(tab, the_nine)
  expect (tab.attribute("Ask the cat", "title") else "").contains("She costs two stars")
  ask_cat(tab)
  open_locker(tab, "Cargo hold")
  expect stars(tab) == all_stars_but([:without_cat, :whole_day])
}
