// Opening lockers. On voyage 1 he hides in the sail loft until 08:35, and in the laundry from 09:15
// until 14:45.
import test_tabs { css, open_tab, role, wait }
import ./helpers/answers { all_stars_but }
import ./helpers/readings { clock_text, keys, position_of, stars }
import ./helpers/steps { choose, inspect, open_locker, open_voyage, wind_to }
import ./rules/clock { tick_at }

with test_tabs

test "a wrong locker costs one key, however often it's clicked, and stops the clock" {
  tab = open_tab("/?voyage=1")
  choose(tab, "Card room")
  tab.double_click("Open the locker")
  expect tab.texts(role(:alert)) == ["At 09:15 the locker held only five aces."]
  expect keys(tab) == "2 keys left" and tab.is_disabled("Open the locker")
  wait(3s)
  expect clock_text(tab) == "09:15"

  open_locker(tab, "Laundry")
  expect stars(tab) == all_stars_but([:first_key, :whole_day], par: 10)
}

test "the right locker at the wrong hour has crumbs in it, and can be tried again later" {
  tab = open_voyage(1)
  open_locker(tab, "Laundry")
  expect tab.has_text(role(:alert), "He hides here at another hour")
  wind_to(tab, tick_at(12))
  tab.click("Open the locker")
  expect tab.is_visible("Found him!")
}

test "after three wrong lockers he gets away, and the next voyage starts clean" {
  tab = open_voyage(1)
  inspect(tab, ["Promenade"])
  for room in ["Galley", "Bridge", "Library"] { open_locker(tab, room) }
  expect tab.is_visible("He got away") and stars(tab).is_empty() and keys(tab) == "0 keys left"

  tab.click("Next voyage")
  expect tab.address() == "/?voyage=2" and keys(tab) == "3 keys left"
  expect tab.count(css(".weight.inspected")) == 0 and tab.is_visible("Choose a compartment")
}

test "a locker's card tells of its latest opening, and it's drawn open at just those times" {
  set_time_limit(120s)
  tab = open_voyage(77)
  for hour in [12, 1] {
    wind_to(tab, tick_at(hour))
    open_locker(tab, "Library")
  }

  for (tick, open_lockers) in [(tick_at(1), 1), (tick_at(12), 1), (tick_at(1, minute: 5), 0)] {
    wind_to(tab, tick)
    expect tab.texts(role(:alert)) == ["At 01:00 the locker held only overdue books."]
    expect tab.count(css(".interior > path.locker")) == open_lockers

    // The library's floor starts at (320, 106), and its locker is 141 along.
    if open_lockers > 0 {
      expect position_of(tab, ".interior:has(> path.locker)") == (461.0, 106.0)
    }
  }

  wind_to(tab, tick_at(15))
  open_locker(tab, "Bridge")
  tab.reload()
  expect tab.is_visible("He got away")
  expect clock_text(tab) == "15:00" and tab.count(role(:button, "Play")) == 1
}
