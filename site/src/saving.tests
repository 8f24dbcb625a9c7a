// On voyage 77 he's in the cargo hold at 16:50, and hides in the promenade at night.
import test_tabs { BrowserTab, css, role }
import ./driving { choose, inspect, keys, open_locker, open_voyage, stars, wind_to }
import ./rules/clock { Tick, tick_at }

with test_tabs

const teatime: Tick = tick_at(16, minute: 50)

fn open_at_teatime() -> BrowserTab {
  tab = open_voyage(77)
  tab.set_frame_rate(4)
  wind_to(tab, teatime)
  tab
}

fn is_untouched(tab: BrowserTab) -> Bool {
  keys(tab) == "3 keys left"
    and tab.count(css(".weight.inspected, .paw, .outcome")) == 0
    and tab.count(css(".hotspot")) == 32
}

test "a reload keeps the inspections, the spent key and what it found" {
  set_time_limit(120s)
  tab = open_at_teatime()
  inspect(tab, ["Promenade"])
  open_locker(tab, "Promenade")
  tab.reload()
  expect tab.texts(css(".inspections")) == ["1 inspected, par 9"] and keys(tab) == "2 keys left"

  choose(tab, "Promenade")
  expect tab.texts(css(".contents b"))[0] == "242 kg"
  expect tab.texts(role(:alert))
    == ["At 16:50 the locker held only crumbs and a blanket. He hides here at another hour."]
  expect tab.is_enabled("Open the locker")
  wind_to(tab, teatime)
  expect tab.is_disabled("Open the locker")
}

test "a lost search stays lost, and the next voyage has its own keys" {
  set_time_limit(120s)
  tab = open_at_teatime()
  for room in ["Library", "Galley", "Workshop"] { open_locker(tab, room) }
  tab.reload()
  expect tab.is_visible("He got away") and stars(tab) == []
  expect tab.count(css(".hotspot")) == 0 and tab.count(role(:button, "Open the locker")) == 0

  tab.click("Next voyage")
  expect tab.is_visible("Voyage 78") and is_untouched(tab)
  tab.visit("/?voyage=77")
  expect tab.is_visible("He got away")
}
