// The clock, its controls and its red marks.
import test_tabs { css, open_tab, role, wait }
import ./helpers/answers { worst_rooms }
import ./helpers/readings { clock_text, style_of, verdict }
import ./helpers/steps { inspect, open_voyage, wind_to }
import ./rules/clock { tick_at }

with test_tabs

test "the clock runs, stops, hurries, and steps back past six in the morning" {
  tab = open_tab("/?voyage=1")
  tab.set_frame_rate(10)
  wait(5s)
  expect clock_text(tab) == "09:35"
  tab.click("Pause")
  wait(5s)
  expect clock_text(tab) == "09:35"
  tab.click("4×")
  wait(5s)
  expect clock_text(tab) == "10:55"

  wind_to(tab, 0)
  tab.click("Five minutes earlier")
  expect clock_text(tab) == "05:55"
  tab.click("Five minutes later")
  expect clock_text(tab) == "06:00"
}

test "the help leaves the clock running, but the notebook and the manifest stop it" {
  set_time_limit(120s)
  tab = open_tab("/?voyage=77")
  tab.set_frame_rate(10)
  expect clock_text(tab) == "09:15"
  for sheet in ["How to play", "Notebook", "Manifest"] {
    if sheet == "Manifest" { tab.click("Play") }
    expect tab.count(role(:button, "Pause")) == 1
    tab.click(sheet)
    wait(5s)
    tab.click("Close")
    expect clock_text(tab) == "09:35"
    expect tab.count(role(:button, if sheet == "How to play" { "Pause" } else { "Play" })) == 1
  }
}

test "the clock has a mark wherever he changes frames" {
  tab = open_voyage(1)

  // His five trips cross 2, 3, 6, 6 and 5 frames, and the first begins 31.5 ticks into the day.
  expect tab.count(css(".red-mark")) == 22
  expect style_of(tab, ".hour + .red-mark").contains("10.97")
}

test "the frame follows him, from each move that's marked to the next" {
  set_time_limit(120s)
  tab = open_voyage(1)
  inspect(tab, worst_rooms)
  tab.click("His next move")
  expect (clock_text(tab), verdict(tab)) == ("08:35", "He's in frame 4")
  tab.click("Five minutes later")
  expect verdict(tab) == "He's in frame 3"
  tab.click("His next move")
  expect (clock_text(tab), verdict(tab)) == ("09:05", "He's in frame 3")

  wind_to(tab, tick_at(5))
  tab.click("His next move")
  expect clock_text(tab) == "08:35"
}
