// Making chalk marks, and where they show. On voyage 77, one spell runs from 16:45 to 23:55.
import test_tabs { css, open_tab, role, wait }
import ./helpers/answers { teatime }
import ./helpers/readings { clock_text, keys, marks, marks_at }
import ./helpers/steps { choose, cross, open_locker, open_voyage, ring }
import ./rules/clock { tick_at }

with test_tabs

test "a mark shows all through its spell, and faintly as the next begins, and costs nothing" {
  set_time_limit(120s)
  tab = open_voyage(77)
  cross(tab, "Rose cabin", teatime)
  ring(tab, "Cargo hold", teatime)
  for tick in [tick_at(16, minute: 45), teatime, tick_at(23, minute: 55)] {
    expect marks_at(tab, tick) == ["Rose cabin: cross", "Cargo hold: ring"]
  }

  expect marks_at(tab, tick_at(0)) == ["Rose cabin: faint cross", "Cargo hold: faint ring"]
  expect marks_at(tab, tick_at(16, minute: 40)) == [] and marks_at(tab, tick_at(0, minute: 5)) == []
  expect tab.is_visible("0 inspected, par 9") and keys(tab) == "3 keys left"
}

test "a spell has one ring, a room has one mark, and the same mark again rubs it out" {
  set_time_limit(120s)
  tab = open_voyage(77)
  ring(tab, "Rose cabin", teatime)
  ring(tab, "Cargo hold", tick_at(20))
  expect marks(tab) == ["Cargo hold: ring"]
  expect tab.texts(css(".chalk-box [aria-pressed=true]")) == ["Here"]
  tab.click("Cross: not here")
  expect marks(tab) == ["Cargo hold: cross"]
  expect tab.texts(css(".chalk-box [aria-pressed=true]")) == ["Not here"]
  tab.click("Cross: not here")
  expect marks(tab) == [] and tab.texts(css(".chalk-box [aria-pressed=true]")) == []
}

test "one spell runs on through six in the morning" {
  tab = open_voyage(77)
  ring(tab, "Observatory", tick_at(4))
  expect tab.has_text(css(".chalk-box"), "03:15 to 10:40")
  for tick in [tick_at(6), tick_at(10, minute: 40)] {
    expect marks_at(tab, tick) == ["Observatory: ring"]
  }

  expect marks_at(tab, tick_at(3, minute: 10)) == []
}

test "a faint mark isn't the new spell's, so the room can have both" {
  tab = open_voyage(77)
  ring(tab, "Workshop", tick_at(16, minute: 40))
  ring(tab, "Workshop", tick_at(16, minute: 45))
  expect marks(tab) == ["Workshop: faint ring", "Workshop: ring"]
  expect marks_at(tab, tick_at(16, minute: 40)) == ["Workshop: ring"]
}

test "x and o chalk the chosen room, and stop the clock" {
  set_time_limit(120s)
  tab = open_tab("/?voyage=77")
  tab.set_frame_rate(4)
  (key, mark) = each(("x", "Galley: cross"), ("o", "Galley: ring"))
  tab.press(key)
  expect marks(tab) == [] and tab.count(role(:button, "Pause")) == 1

  choose(tab, "Galley")
  tab.press(key)
  wait(3s)
  expect marks(tab) == [mark] and clock_text(tab) == "09:15"
  tab.press(key)
  expect marks(tab) == []
}

test "once the search is won or lost, the chalk is fixed, and shows through the replay" {
  set_time_limit(120s)
  tab = open_voyage(77)
  tab.set_frame_rate(4)
  cross(tab, "Bridge", tick_at(6))
  ring(tab, "Galley", teatime)
  rooms: List<Str> = each(["Cargo hold"], ["Library", "Workshop", "Galley"])
  for room in rooms { open_locker(tab, room) }
  for key in ["x", "o"] {
    tab.press(key)
    expect marks(tab) == ["Galley: ring"] and tab.count(css(".chalk-box")) == 0
  }

  // Those keys did nothing, so the replay doesn't wait.
  wait(3600ms)
  expect tab.count(role(:button, "Pause")) == 1 and marks(tab) == ["Bridge: cross"]
}
