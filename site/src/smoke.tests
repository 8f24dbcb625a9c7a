// The smoke in the rooms that have just gone dark.
import test_tabs { BrowserTab, wait }
import ./helpers/answers { rooms_without_people }
import ./helpers/readings { dark_rooms, rooms_with }
import ./helpers/steps { open_voyage, wind_to }
import ./rules/clock { all_ticks, previous, tick_at }
import ./rules/voyage { Voyage }

with test_tabs

fn smoky_rooms(tab: BrowserTab) -> List<Text> { rooms_with(tab, ".smoke") }

test "smoke shows where a lamp has just gone out, but not while the clock runs" {
  tab = open_voyage(77)
  wind_to(tab, tick_at(14, minute: 45))
  expect smoky_rooms(tab) == ["Sail loft", "Music room"]
  expect smoky_rooms(tab).all(room => dark_rooms(tab).has(room))

  tab.set_frame_rate(10)
  tab.click("Play")
  expect smoky_rooms(tab) == []
  wait(1s)
  expect smoky_rooms(tab) == []
  tab.click("Pause")
  expect tab.is_visible("14:50") and smoky_rooms(tab) == ["Aft catwalk"]

  wind_to(tab, tick_at(16, minute: 45))
  expect smoky_rooms(tab) == []
}

test "at every time of day, the smoke is in just the rooms that everyone has just left" {
  set_time_limit(300s)
  number = each(77, 500)
  (tab, voyage) = (open_voyage(number), Voyage(number))
  for tick in all_ticks {
    were_empty = rooms_without_people(voyage, previous(tick))
    just_left = rooms_without_people(voyage, tick).filter(room => not were_empty.has(room))
    expect (tick, smoky_rooms(tab)) == (tick, just_left)
    tab.press(".")
  }
}
