// The browsers, the links and the question that the tests of links share. All are on voyage 77.
import test_tabs { BrowserTab, css, open_tab }
import ../rules/clock { tick_at }
import ./answers { teatime }
import ./readings { is_asking, keys, marks_at, notices, score }
import ./steps { copy_link, cross, inspect, open_locker, open_voyage, ring, wind_to }

pub fn on_phone(address: Str) -> BrowserTab {
  tab = open_tab(address, browser: "phone")
  tab.set_frame_rate(4)
  tab
}

pub fn half_done_on_laptop() -> BrowserTab {
  laptop = open_voyage(77)
  laptop.set_frame_rate(4)
  inspect(laptop, ["Promenade"])
  wind_to(laptop, teatime)
  open_locker(laptop, "Library")
  ring(laptop, "Galley", tick_at(15))
  cross(laptop, "Rose cabin", teatime)
  laptop
}

pub fn expect_half_done(tab: BrowserTab) {
  expect score(tab) == "Voyage 77, 1 inspected, par 9, 2 keys left"
  expect marks_at(tab, tick_at(14, minute: 50)) == ["Galley: ring"]
  expect marks_at(tab, tick_at(23, minute: 55)) == ["Rose cabin: cross"]
  expect marks_at(tab, tick_at(12)) == [] and tab.count(css(".outcome, .culprit")) == 0
}

pub fn has_kept_its_own(tab: BrowserTab) -> Bool { notices(tab).contains("kept its own search") }

pub fn after_inspecting(rooms: [Str], browser: Str = "mine") -> BrowserTab {
  tab = open_voyage(77, browser: browser)
  tab.set_frame_rate(4)
  inspect(tab, rooms)
  tab
}

pub fn friends_link(rooms: [Str], lockers: [Str]) -> Text {
  friend = after_inspecting(rooms, browser: "friend")
  wind_to(friend, teatime)
  for room in lockers { open_locker(friend, room) }
  copy_link(friend)
}

pub fn link_to_a_loss() -> Text {
  friends_link(["Promenade", "Galley"], ["Library", "Galley", "Workshop"])
}

pub fn phone_with_its_own_chalk(link: Str) -> BrowserTab {
  phone = on_phone("/?voyage=77")
  ring(phone, "Workshop", tick_at(15))
  phone.visit(link)
  expect is_asking(phone) and keys(phone) == "3 keys left"
  phone
}

pub fn expect_no_chalk(tab: BrowserTab) {
  for tick in [0, tick_at(15), teatime] { expect marks_at(tab, tick) == [] }
}

// This is all of the question's words, so it can't be naming a room, a time or another cost.
pub fn expect_question(
  tab: BrowserTab,
  costs: Str,
  reason: Str = "You've already begun this voyage.",
) {
  expect tab.texts(css("dialog :is(h2, p, button)")) == [
    "Go on from this link?",
    "{reason} The link {costs}.",
    "Keep my search",
    "Go on from the link",
  ]
}
