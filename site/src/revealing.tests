// The moments between the end of a search and its replay. On voyage 77 he's in the cargo hold at
// 16:50.
import test_tabs { BrowserTab, wait }
import ./driving { clock_text, open_locker, open_voyage, wind_to }
import ./rules/clock { tick_at }

with test_tabs

fn catch_him() -> BrowserTab {
  tab = open_voyage(77)
  tab.set_frame_rate(10)
  wind_to(tab, tick_at(16, minute: 50))
  open_locker(tab, "Cargo hold")
  tab
}

test "a clock that's wound during the reveal stays put, until the replay is asked for" {
  tab = catch_him()
  wait(1s)
  wind_to(tab, tick_at(22, minute: 40))
  wait(5s)
  expect clock_text(tab) == "22:40"

  tab.click("Replay")
  expect clock_text(tab) == "06:00"
  wait(1s)
  expect "07:00" < clock_text(tab) < "08:00"
}

test "the replay doesn't play behind the manifest" {
  tab = catch_him()
  wait(1s)
  tab.click("Manifest")
  wait(5s)
  expect tab.is_visible("The manifest at 16:50")
}
