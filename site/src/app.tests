// The page as a whole.
import test_tabs { css, open_tab, role, wait }
import ./helpers/readings { clock_text, position_of }
import ./helpers/steps { open_voyage, wind_to }
import ./rules/clock { tick_at }
import ./rules/voyage { Voyage }

with test_tabs

test "the cutaway shows every compartment, each with a locker" {
  tab = open_tab("/")
  expect tab.count(css(".interior .locker")) == 32
  expect tab.is_visible("Galley") and tab.is_visible("Aft catwalk")
}

test "the clock runs, stops, hurries, and steps back past six in the morning" {
  tab = open_tab("/?voyage=1")
  tab.set_frame_rate(10)
  wait(5s)
  expect clock_text(tab) == "09:35"
  tab.click("Pause")
  wait(5s)
  expect clock_text(tab) == "09:35"
  tab.click("4×")
  wait(5s)
  expect clock_text(tab) == "10:55"

  wind_to(tab, 0)
  tab.click("Five minutes earlier")
  expect clock_text(tab) == "05:55"
  tab.click("Five minutes later")
  expect clock_text(tab) == "06:00"
}

test "everyone is drawn once, in the room that their routine gives" {
  tab = open_voyage(1)
  tick = each(0, 22, 80, 150, 250)
  wind_to(tab, tick)
  expect tab.count(css(".figure")) == 21
  for routine in Voyage(1).routines {
    room = routine.track.room_at(tick)
    (x, y) = position_of(tab, ".figure[data-name='{routine.entry.label()}'] > g")
    expect 0.0 <= x - F64(room.frame - 6) * 160.0 <= 160.0
    expect -110.0 <= y - F64(room.deck * 110 - 4) <= 0.0
  }
}

test "at half past four in the morning, only the cabins, the galley and the bridge are lit" {
  tab = open_voyage(1)
  wind_to(tab, tick_at(4, minute: 30))
  expect tab.texts(css(".lighting:not(.empty-room)")) == [
    "Crew bunks", "Second class", "Rose cabin", "Blue cabin", "Officers' cabin", "Galley", "Bridge",
  ]
}

test "people lie in their bunks while they sleep, and get up again" {
  tab = open_voyage(1)
  wind_to(tab, tick_at(4))
  expect tab.count(css(".snore")) == 15
  wind_to(tab, tick_at(13))
  expect tab.count(css(".snore")) == 2
}

test "clicking about at random never breaks the page" {
  set_time_limit(300s)
  tab = open_voyage(each(3, 4))
  tab.set_frame_rate(2)
  tab.run_random_steps(60)
}

test "the help leaves the clock running, but the notebook and the manifest stop it" {
  set_time_limit(120s)
  tab = open_tab("/?voyage=77")
  tab.set_frame_rate(10)
  expect clock_text(tab) == "09:15"
  for sheet in ["How to play", "Notebook", "Manifest"] {
    if sheet == "Manifest" { tab.click("Play") }
    expect tab.count(role(:button, "Pause")) == 1
    tab.click(sheet)
    wait(5s)
    tab.click("Close")
    expect clock_text(tab) == "09:35"
    expect tab.count(role(:button, if sheet == "How to play" { "Pause" } else { "Play" })) == 1
  }
}
