// Two tabs of one browser share each search. On voyage 77 he's in the cargo hold at 16:50.
import test_tabs { BrowserTab, wait }
import ./helpers/answers { teatime }
import ./helpers/readings { clock_text, is_warning_of_storage, keys, marks, marks_at, stars }
import ./helpers/steps { cross, inspect, open_at_teatime, open_locker, open_voyage, ring, wind_to }
import ./rules/clock { tick_at }
import ./rules/saved_texts { Saved }

with test_tabs

test "two tabs share the keys, and only the one that ends the search plays the replay" {
  set_time_limit(120s)
  (one, other) = (open_at_teatime(), open_at_teatime())
  open_locker(one, "Library")
  open_locker(other, "Galley")
  expect (keys(one), keys(other)) == ("1 key left", "1 key left")

  open_locker(one, "Cargo hold")
  wait(5s)
  expect other.is_visible("Found him!") and clock_text(other) == "16:50"
  expect clock_text(one) < "12:00"
}

test "a tab that slept through another's moves has no keys of its own" {
  set_time_limit(120s)
  tab = open_at_teatime()
  missed = Saved { inspected: [:promenade], misses: [:library] }
  tab.store(:local, "search/77", missed.text(), is_heard: false)
  open_locker(tab, "Galley")
  expect keys(tab) == "1 key left"

  lost = Saved { inspected: [:promenade], misses: [:library, :galley, :bridge] }
  tab.store(:local, "search/77", lost.text(), is_heard: false)
  open_locker(tab, "Cargo hold")
  expect tab.is_visible("He got away") and stars(tab) == []
}

test "a tab catches up as it wakes" {
  tab = open_at_teatime()
  tab.hide()
  missed = Saved { inspected: [:promenade], misses: [:library] }
  tab.store(:local, "search/77", missed.text(), is_heard: false)
  tab.show()
  expect keys(tab) == "2 keys left"
}

test "moves that couldn't be saved join another tab's, and are saved once there's room" {
  set_time_limit(120s)
  (one, other) = (open_at_teatime(), open_at_teatime())
  expect not is_warning_of_storage(one)
  one.set_storage_full(true)
  open_locker(one, "Library")
  expect is_warning_of_storage(one) and keys(one) == "2 keys left"

  one.set_storage_full(false)
  open_locker(other, "Galley")
  expect is_warning_of_storage(one) and keys(one) == "1 key left"
  inspect(one, ["Promenade"])
  expect not is_warning_of_storage(one) and keys(other) == "1 key left"
}

fn expect_both_marks_and_two_keys(tab: BrowserTab) {
  expect marks(tab) == ["Rose cabin: cross", "Cargo hold: ring"] and keys(tab) == "2 keys left"
}

test "two tabs share the chalk, which lasts through a reload and stays on its own voyage" {
  set_time_limit(120s)
  (one, other) = (open_voyage(77), open_voyage(77))
  wind_to(other, teatime)
  ring(one, "Cargo hold", teatime)
  open_locker(other, "Library")
  cross(one, "Rose cabin", teatime)
  for tab in [one, other] {
    expect_both_marks_and_two_keys(tab)
    tab.reload()
    wind_to(tab, teatime)
    expect_both_marks_and_two_keys(tab)
  }

  one.click("New voyage")
  expect one.is_visible("Voyage 78")
  for hour in 0..24 { expect marks_at(one, tick_at(hour, minute: 50)) == [] }
}

test "a tab that slept through another's ring doesn't rub it out, or lose its other moves" {
  tab = open_voyage(77)
  saved = Saved { misses: [:library], crosses: [(129, :rose_cabin)], rings: [(129, :cargo_hold)] }
  tab.store(:local, "search/77", saved.text(), is_heard: false)
  ring(tab, "Cargo hold", teatime)
  expect_both_marks_and_two_keys(tab)
}

test "chalk that couldn't be saved still shows, and isn't rubbed out by the same from another tab" {
  set_time_limit(120s)
  (one, other) = (open_voyage(77), open_voyage(77))
  one.set_storage_full(true)
  ring(one, "Cargo hold", teatime)
  for _ in 0..3 { cross(one, "Rose cabin", teatime) }
  expect marks(one) == ["Rose cabin: cross", "Cargo hold: ring"]

  one.set_storage_full(false)
  ring(other, "Cargo hold", teatime)
  open_locker(one, "Library")
  for tab in [one, other] { expect_both_marks_and_two_keys(tab) }
}
