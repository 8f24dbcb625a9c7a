// The moments between the end of a search and its replay. On voyage 77 he's in the cargo hold at
// 16:50.
import test_tabs { BrowserTab, css, role, wait }
import ./helpers/answers { teatime }
import ./helpers/readings { clock_text }
import ./helpers/steps { catch_him, open_locker, open_voyage, wind_to }
import ./rules/clock { all_ticks, previous, tick_at }
import ./rules/voyage { Voyage }

with test_tabs

fn just_caught() -> BrowserTab {
  tab = open_voyage(77)
  tab.set_frame_rate(10)
  catch_him(tab)
  tab
}

test "a clock that's wound during the reveal stays put, until the replay is asked for" {
  set_time_limit(120s)
  tab = just_caught()
  wait(1s)
  wind_to(tab, tick_at(22, minute: 40))
  wait(5s)
  expect clock_text(tab) == "22:40"

  tab.click("Replay")
  expect clock_text(tab) == "06:00"
  wait(1s)
  expect "07:00" < clock_text(tab) < "08:00"
}

test "the replay doesn't play behind the manifest" {
  set_time_limit(120s)
  tab = just_caught()
  wait(1s)
  tab.click("Manifest")
  wait(5s)
  expect tab.is_visible("The manifest at 16:50")
}

// Every way to use the clock, and every sheet.
type Use = button(Str) | key(Str) | winding | holding_the_slider | glance_at(Str) | choosing_a_rest

const all_uses: List<Use> = [
  :button("Five minutes earlier"), :button("Play"), :button("Five minutes later"),
  :button("His next move"), :button("1×"), :button("4×"),
  :key(","), :key("p"), :key("."), :key("n"),
  :winding, :holding_the_slider,
  :button("Manifest"), :button("How to play"), :glance_at("Manifest"), :glance_at("How to play"),
  :button("Notebook"), :glance_at("Notebook"), :choosing_a_rest,
]

fn carry_out(tab: BrowserTab, use: Use) {
  match use {
    :button(label) => tab.click(label)
    :key(key) => tab.press(key)
    :winding => wind_to(tab, tick_at(12))
    :holding_the_slider => tab.fire_event("Wind the clock", "pointerdown")
    :glance_at(sheet) => {
      tab.click(sheet)
      tab.click("Close")
    }
    :choosing_a_rest => {
      tab.click("Notebook")
      tab.click("14:50 to 16:00")
    }
  }
}

test "whatever is done with the clock or a sheet in the reveal, it does as it would in a search" {
  set_time_limit(300s)
  use = each(all_uses)
  searching = open_voyage(77, browser: "other")
  searching.set_frame_rate(10)
  wind_to(searching, teatime)
  revealing = just_caught()
  wait(3s)

  for tab in [searching, revealing] { carry_out(tab, use) }
  wait(1300ms)
  expect clock_text(revealing) == clock_text(searching)
  expect revealing.count(role(:button, "Pause")) == searching.count(role(:button, "Pause"))
  expect revealing.count(css(".speech")) == 0
}

test "otherwise the replay starts after 3.5 seconds, whatever is done with the camera" {
  set_time_limit(120s)
  tab = just_caught()
  if each(false, true) { tab.click("Follow him") }
  wait(3400ms)
  expect clock_text(tab) == "16:50"
  wait(150ms)
  expect clock_text(tab) == "06:00" and tab.count(role(:button, "Pause")) == 1
}

test "holding back one replay doesn't hold back the next voyage's" {
  set_time_limit(120s)
  tab = just_caught()
  carry_out(tab, :glance_at("How to play"))
  tab.click("Next voyage")
  wind_to(tab, tick_at(6, minute: 30))
  for room in ["Rudder room", "Bridge", "Library"] { open_locker(tab, room) }
  wait(3550ms)
  expect clock_text(tab) == "06:00" and tab.count(role(:button, "Pause")) == 1
}

test "what he says doesn't cover the name of the cargo hold" {
  set_time_limit(120s)
  tab = just_caught()
  wait(1s)
  name = tab.bounding_box(css(".room-name", text: "Cargo hold"))
  expect tab.is_visible("Oh, bother.") and not tab.bounding_box(css(".speech")).overlaps(name)
}

test "wherever he's revealed, his words fit their bubble, and cover neither him nor a room's name" {
  set_time_limit(300s)
  (number, is_caught) = each((77, true), (1, false))
  (tab, him) = (open_voyage(number), Voyage(number).stowaway)
  if is_caught {
    open_locker(tab, him.room_at(0).label)
  } else {
    for room in ["Rudder room", "Bridge", "Library"] { open_locker(tab, room) }
  }

  // No time passes, so he goes on speaking in each locker, on each ladder and at each errand.
  var covered_at = List<Int>()
  for tick in all_ticks.filter(tick => not him.is_hiding(previous(tick))) {
    wind_to(tab, tick)
    boxes = tab.bounding_boxes(css(".room-name, .speech path, .speech text, .culprit .body"))
    (names, bubble, words, body) = (boxes[..32], boxes[32], boxes[33], boxes[34])
    expect bubble.x < words.x and words.x + words.width < bubble.x + bubble.width
    if words.overlaps(body) or names.any(name => bubble.overlaps(name)) { covered_at.push(tick) }
  }

  expect covered_at == []
}
