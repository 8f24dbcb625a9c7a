// The laptop and the phone, which the tests of links share.
import test_tabs { BrowserTab, css, open_tab }
import ../rules/clock { tick_at }
import ./answers { teatime }
import ./readings { marks_at, notices, score }
import ./steps { cross, inspect, open_locker, open_voyage, ring, wind_to }

pub fn on_phone(address: Str) -> BrowserTab {
  tab = open_tab(address, browser: "phone")
  tab.set_frame_rate(4)
  tab
}

pub fn half_done_on_laptop() -> BrowserTab {
  laptop = open_voyage(77)
  laptop.set_frame_rate(4)
  inspect(laptop, ["Promenade"])
  wind_to(laptop, teatime)
  open_locker(laptop, "Library")
  ring(laptop, "Galley", tick_at(15))
  cross(laptop, "Rose cabin", teatime)
  laptop
}

pub fn expect_half_done(tab: BrowserTab) {
  expect score(tab) == "Voyage 77, 1 inspected, par 9, 2 keys left"
  expect marks_at(tab, tick_at(14, minute: 50)) == ["Galley: ring"]
  expect marks_at(tab, tick_at(23, minute: 55)) == ["Rose cabin: cross"]
  expect marks_at(tab, tick_at(12)) == [] and tab.count(css(".outcome, .culprit")) == 0
}

pub fn has_kept_its_own(tab: BrowserTab) -> Bool { notices(tab).contains("kept its own search") }
