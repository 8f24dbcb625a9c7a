// Everything has to fit, in any window. test/fits-every-width.py tries the widths between these.
import test_tabs { BoundingBox, BrowserTab, css, wait }
import ./helpers/answers { teatime, the_nine, worst_rooms }
import ./helpers/boxes { bottom, right }
import ./helpers/steps {
  Pointer, ask_cat, choose, cross_every_room, inspect, open_by, open_locker, open_voyage, ring,
}
import ./rules/clock { tick_at }

with test_tabs

test "the page fits a phone, a tablet and a laptop, before and after he's found" {
  set_time_limit(120s)
  (width, height) = each((360, 740), (900, 1000), (1280, 720))
  tab = open_voyage(1)
  tab.resize(width, height)
  choose(tab, "Sail loft")
  expect not tab.overflows_horizontally(css("html"))
  tab.click("Open the locker")
  expect tab.is_visible("Found him!") and not tab.overflows_horizontally(css("html"))
}

fn ship_size(tab: BrowserTab) -> (F64, F64) {
  picture = tab.bounding_box(css(".picture"))
  (picture.width, picture.height)
}

test "at 1440×900 the ship is as wide as the window, with chalk or without" {
  set_time_limit(120s)
  tab = open_voyage(77)
  tab.resize(1440, 900)
  expect ship_size(tab) == (1440.0, 480.0)
  inspect(tab, the_nine)
  ring(tab, "Cargo hold", teatime)
  expect ship_size(tab) == (1440.0, 480.0)
  tab.click("Open the locker")
  tab.reload()
  expect ship_size(tab) == (1440.0, 480.0)
}

test "once his frame is known, the advice puts his rests before his locker, and is still one line" {
  set_time_limit(120s)
  tab = open_voyage(77)
  tab.resize(1440, 900)
  stage = tab.bounding_box(css(".stage"))
  expect not tab.has_text(css(".advice"), "notebook")

  inspect(tab, the_nine)
  advice = "Ring his rests, which the notebook lists, before you open his locker."
  expect tab.has_text(css(".advice"), advice) and tab.bounding_box(css(".stage")) == stage
}

fn expect_footer_inside(tab: BrowserTab, panel: Str) {
  expect bottom(tab.bounding_box(css("{panel} footer"))) <= bottom(tab.bounding_box(css(panel)))
}

test "the card, the four stars and the notebook fit a phone, a tablet and a laptop" {
  set_time_limit(180s)
  (width, height) = each((320, 568), (360, 740), (900, 1000), (1180, 740), (1280, 720))
  tab = open_by(if width < 1200 { :touch } else { :mouse }, 77)
  tab.resize(width, height)
  tab.set_frame_rate(4)

  // These have the longest word in a name, and the longest news of a locker.
  ring(tab, "Observatory", tick_at(6))
  open_locker(tab, "Galley")
  expect_footer_inside(tab, ".compartment")
  expect not tab.overflows_horizontally(css("html, .masthead, .chalk-box"))

  open_locker(tab, "Observatory")
  expect_footer_inside(tab, ".outcome")
  tab.click("Notebook")
  expect not tab.overflows_horizontally(css(".notebook :is(th, td, button, :has(table))"))
}

test "the clock's hours and the top bar fit tablets, and phones either way up" {
  set_time_limit(300s)
  tab = open_by(each(Pointer.all), 961)
  tab.set_frame_rate(4)
  inspect(tab, worst_rooms)
  expect tab.texts(css(".inspections"))[0].starts_with("10 inspected")

  var faults = List<Text>()
  sizes = [(320, 568), (768, 1024), (800, 360), (820, 1180), (844, 390), (1100, 800), (1133, 744)]
  for (width, height) in sizes {
    tab.resize(width, height)
    hours = tab.bounding_boxes(css(".hour")).filter(hour => hour.width > 0.0)
    expect hours.size >= 4
    for i in 1..hours.size {
      if right(hours[i - 1]) >= hours[i].x { faults.push("{width}: hour {i} touches") }
    }

    button = tab.bounding_box("New voyage")
    if button.x < 0.0 or right(button) > F64(width) { faults.push("{width}: the button is cut") }
    if tab.overflows_horizontally(css("html")) { faults.push("{width}: it scrolls") }
  }

  expect faults == []
}

// A box leaves out the width of a shape's line, which for a mark is 7 pixels at this size.
fn with_its_line(mark: BoundingBox) -> BoundingBox {
  BoundingBox {
    x: mark.x - 3.5,
    y: mark.y - 3.5,
    width: mark.width + 7.0,
    height: mark.height + 7.0,
  }
}

test "no mark, faint or not, touches a name, a tag, a paw print, a bulkhead, smoke or another mark" {
  set_time_limit(120s)
  tab = open_voyage(77)
  tab.resize(1440, 900)
  tab.set_frame_rate(2)
  cross_every_room(tab, [tick_at(14, minute: 35), tick_at(14, minute: 50)])
  inspect(tab, the_nine)
  ask_cat(tab)
  ring(tab, "Galley", tick_at(14, minute: 50))
  wait(2s)

  marks = tab.bounding_boxes(css(".chalk"))
  others = tab.bounding_boxes(css(".room-name, .tag, .seal, .paw, .bulkhead, .smoke"))
  expect marks.size == 64 and tab.count(css(".paw")) > 0 and tab.count(css(".smoke")) > 0
  for i, mark in marks {
    expect (others + marks[..i]).filter(other => other.overlaps(with_its_line(mark))) == []
  }
}
