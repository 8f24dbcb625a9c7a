// On voyage 77 he's in the cargo hold for the spell from 16:45 to 23:55.
import test_tabs { BrowserTab, css, open_tab, role, wait }
import ./helpers/answers { all_stars_but, teatime }
import ./helpers/readings { clock_text, keys, marks, marks_at, stars }
import ./helpers/steps { choose, cross, open_locker, open_voyage, ring, wind_to }
import ./rules/clock { tick_at }
import ./rules/saved_texts { Saved }

with test_tabs

test "a mark shows all through its spell, and faintly as the next begins, and costs nothing" {
  set_time_limit(120s)
  tab = open_voyage(77)
  cross(tab, "Rose cabin", teatime)
  ring(tab, "Cargo hold", teatime)
  for tick in [tick_at(16, minute: 45), teatime, tick_at(23, minute: 55)] {
    expect marks_at(tab, tick) == ["Rose cabin: cross", "Cargo hold: ring"]
  }

  expect marks_at(tab, tick_at(0)) == ["Rose cabin: faint cross", "Cargo hold: faint ring"]
  expect marks_at(tab, tick_at(16, minute: 40)) == [] and marks_at(tab, tick_at(0, minute: 5)) == []
  expect tab.is_visible("0 inspected, par 9") and keys(tab) == "3 keys left"
}

test "a spell has one ring, a room has one mark, and the same mark again rubs it out" {
  set_time_limit(120s)
  tab = open_voyage(77)
  ring(tab, "Rose cabin", teatime)
  ring(tab, "Cargo hold", tick_at(20))
  expect marks(tab) == ["Cargo hold: ring"]
  expect tab.texts(css(".chalk-box [aria-pressed=true]")) == ["Here"]
  tab.click("Cross: not here")
  expect marks(tab) == ["Cargo hold: cross"]
  expect tab.texts(css(".chalk-box [aria-pressed=true]")) == ["Not here"]
  tab.click("Cross: not here")
  expect marks(tab) == [] and tab.texts(css(".chalk-box [aria-pressed=true]")) == []
}

test "one spell runs on through six in the morning" {
  tab = open_voyage(77)
  ring(tab, "Observatory", tick_at(4))
  expect tab.has_text(css(".chalk-box"), "03:15 to 10:40")
  for tick in [tick_at(6), tick_at(10, minute: 40)] {
    expect marks_at(tab, tick) == ["Observatory: ring"]
  }

  expect marks_at(tab, tick_at(3, minute: 10)) == []
}

test "a faint mark isn't the new spell's, so the room can have both" {
  tab = open_voyage(77)
  ring(tab, "Workshop", tick_at(16, minute: 40))
  ring(tab, "Workshop", tick_at(16, minute: 45))
  expect marks(tab) == ["Workshop: faint ring", "Workshop: ring"]
  expect marks_at(tab, tick_at(16, minute: 40)) == ["Workshop: ring"]
}

test "x and o chalk the chosen room, and stop the clock" {
  set_time_limit(120s)
  tab = open_tab("/?voyage=77")
  tab.set_frame_rate(4)
  (key, mark) = each(("x", "Galley: cross"), ("o", "Galley: ring"))
  tab.press(key)
  expect marks(tab) == [] and tab.count(role(:button, "Pause")) == 1

  choose(tab, "Galley")
  tab.press(key)
  wait(3s)
  expect marks(tab) == [mark] and clock_text(tab) == "09:15"
  tab.press(key)
  expect marks(tab) == []
}

test "once the search is won or lost, the chalk is fixed, and shows through the replay" {
  set_time_limit(120s)
  tab = open_voyage(77)
  tab.set_frame_rate(4)
  cross(tab, "Bridge", tick_at(6))
  ring(tab, "Galley", teatime)
  rooms: List<Str> = each(["Cargo hold"], ["Library", "Workshop", "Galley"])
  for room in rooms { open_locker(tab, room) }
  for key in ["x", "o"] {
    tab.press(key)
    expect marks(tab) == ["Galley: ring"] and tab.count(css(".chalk-box")) == 0
  }

  // Those keys did nothing, so the replay doesn't wait.
  wait(3600ms)
  expect tab.count(role(:button, "Pause")) == 1 and marks(tab) == ["Bridge: cross"]
}

fn expect_both_marks_and_two_keys(tab: BrowserTab) {
  expect marks(tab) == ["Rose cabin: cross", "Cargo hold: ring"] and keys(tab) == "2 keys left"
}

test "two tabs share the chalk, which lasts through a reload and stays on its own voyage" {
  set_time_limit(120s)
  (one, other) = (open_voyage(77), open_voyage(77))
  wind_to(other, teatime)
  ring(one, "Cargo hold", teatime)
  open_locker(other, "Library")
  cross(one, "Rose cabin", teatime)
  for tab in [one, other] {
    expect_both_marks_and_two_keys(tab)
    tab.reload()
    wind_to(tab, teatime)
    expect_both_marks_and_two_keys(tab)
  }

  one.click("New voyage")
  expect one.is_visible("Voyage 78")
  for hour in 0..24 { expect marks_at(one, tick_at(hour, minute: 50)) == [] }
}

test "a tab that slept through another's ring doesn't rub it out, or lose its other moves" {
  tab = open_voyage(77)
  saved = Saved { misses: [:library], crosses: [(129, :rose_cabin)], rings: [(129, :cargo_hold)] }
  tab.store(:local, "search/77", saved.text(), is_heard: false)
  ring(tab, "Cargo hold", teatime)
  expect_both_marks_and_two_keys(tab)
}

test "chalk that couldn't be saved still shows, and isn't rubbed out by the same from another tab" {
  set_time_limit(120s)
  (one, other) = (open_voyage(77), open_voyage(77))
  one.set_storage_full(true)
  ring(one, "Cargo hold", teatime)
  for _ in 0..3 { cross(one, "Rose cabin", teatime) }
  expect marks(one) == ["Rose cabin: cross", "Cargo hold: ring"]

  one.set_storage_full(false)
  ring(other, "Cargo hold", teatime)
  open_locker(one, "Library")
  for tab in [one, other] { expect_both_marks_and_two_keys(tab) }
}

// The page wrote these texts before it had chalk.
const old_search =
  `{"inspected":["promenade"],"misses":[{"room":"promenade","tick":130}],"has_had_help":false}`

const old_win =
  `{"inspected":[],"misses":[],"capture":{"room":"cargo_hold","tick":130},"has_had_help":false}`

fn open_saved(text: Str) -> BrowserTab {
  tab = open_voyage(77)
  tab.store(:local, "search/77", text, is_heard: false)
  tab.reload()
  tab
}

test "a search from before there was chalk opens as it was left, and can be chalked" {
  tab = open_saved(old_search)
  expect tab.is_visible("1 inspected, par 9") and keys(tab) == "2 keys left"
  expect marks_at(tab, teatime) == []
  cross(tab, "Rose cabin", teatime)
  ring(tab, "Cargo hold", teatime)
  expect_both_marks_and_two_keys(tab)
  expect tab.is_visible("1 inspected, par 9")
}

test "a win from before there was chalk keeps its three stars, and hasn't the fourth" {
  tab = open_saved(old_win)
  expect stars(tab) == all_stars_but([:whole_day])
  expect tab.texts(css(".stars li:not(.earned)")) == ["Missed: His whole day"]
}
