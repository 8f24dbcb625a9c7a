// Inspecting rooms, and the figures that follow on the card, the reckoning and the diagram.
//
// The figures here were worked out separately, from the stores and routines of voyage 1. At 04:30
// the books and the manifest come to −19,270 kg·m, the books' errors to +940, and the 67 kg
// stowaway is in the sail loft, 15 m aft.
import test_tabs { BrowserTab, css }
import ./helpers/readings { figures, position_of, style_of, verdict }
import ./helpers/steps { choose, inspect, open_voyage, wind_to }
import ./rules/clock { tick_at }
import ./rules/ship { Room }

with test_tabs

fn open_at_night() -> BrowserTab {
  tab = open_voyage(1)
  wind_to(tab, tick_at(4, minute: 30))
  tab
}

test "before any inspection, he could be anywhere" {
  tab = open_at_night()
  expect tab.is_visible("She hangs 1.39° tail down") and style_of(tab, ".ship").contains("-1.39deg")
  expect figures(tab) == ["−19,335 kg·m", "−19,270 kg·m", "−65 kg·m", "1 m aft", "59 m"]
  expect verdict(tab) == "He's in frames 1 to 10"
  expect tab.count(css(".weight.inspected")) == 0 and tab.count(css(".tag")) == 12
}

test "an inspection hangs the true weight on the diagram, and narrows the frames" {
  tab = open_at_night()
  expect tab.texts(css(".weight[data-room=promenade]")) == ["205 ±25"]
  inspect(tab, ["Promenade"])
  expect tab.texts(css(".weight.inspected")) == ["220 kg"]
  expect tab.is_disabled("Inspected") and tab.count(css(".tag")) == 11

  // It's 15 kg over, and 35 m fore.
  expect figures(tab) == ["−19,335 kg·m", "−18,745 kg·m", "−590 kg·m", "9 m aft", "46 m"]
  expect verdict(tab) == "He's in frames 1 to 9"
  expect tab.texts(css(".frame-number.allowed")) == ["1", "2", "3", "4", "5", "6", "7", "8", "9"]
  expect tab.count(css(".station.allowed")) == 9
  expect style_of(tab, ".band").contains("-800px") and style_of(tab, ".band").contains("1440px")
}

test "with everything inspected, the leftover is exactly his weight times his distance" {
  set_time_limit(120s)
  tab = open_at_night()
  inspect(tab, Room.all.map(room => room.label))
  expect figures(tab)[2..] == ["−1,005 kg·m", "15 m aft", "0 m"]
  expect verdict(tab) == "He's in frame 4"

  // The diagram has 6.6 pixels to a meter.
  expect style_of(tab, ".needle").contains("-99px")
}

test "the card adds a room's people and cargo to its stores" {
  tab = open_at_night()
  choose(tab, "Second class")
  expect tab.is_visible("Frame 4, 15 m aft") and tab.is_visible("by the books, ±15 kg")
  expect tab.texts(css(".contents b")) == ["225 kg", "57 kg", "68 kg", "63 kg", "81 kg", "12 kg"]
  expect tab.texts(css(".moment > *")) == ["506 kg × −15 m", "−7,590 kg·m"]

  tab.click("Inspect")
  expect tab.is_visible("inspected, booked as 225 kg")
  expect tab.texts(css(".contents b"))[0] == "210 kg"
  expect tab.texts(css(".moment > *")) == ["491 kg × −15 m", "−7,365 kg·m"]
  expect tab.texts(css(".weight.inspected")) == ["491 kg"]
}

test "the diagram's beam, bar and weights are drawn from the same figures" {
  set_time_limit(120s)
  tab = open_at_night()
  inspect(tab, ["Promenade"])

  // A leftover of −590 leans the beam by 0.3277°. The bar runs from off the tail to 37 m fore.
  expect style_of(tab, ".balance-beam").contains("rotate: -0.3277")
  expect style_of(tab, ".doubt").contains("-330px") and style_of(tab, ".doubt").contains("573.8")
  expect position_of(tab, ".weight[data-room=promenade]") == (231.0, 66.0)
  expect tab.texts(css(".hotspot[aria-label='Engine room'] .tag")) == ["±20"]
}
