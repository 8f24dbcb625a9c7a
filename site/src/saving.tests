// On voyage 77 he's in the cargo hold at 16:50, and hides in the promenade at night.
import test_tabs { BrowserTab, css, open_blank_tab, open_tab, role, wait }
import ./helpers/answers { all_stars_but, teatime, the_nine }
import ./helpers/readings { all_saved, clock_text, keys, marks_at, paw_prints_at, stars }
import ./helpers/steps {
  ask_cat, catch_him, choose, cross, inspect, open_locker, open_voyage, wind_to,
}
import ./rules/clock { tick_at }
import ./rules/saved_texts { Saved }

with test_tabs

fn open_at_teatime() -> BrowserTab {
  tab = open_voyage(77)
  tab.set_frame_rate(4)
  wind_to(tab, teatime)
  tab
}

fn is_untouched(tab: BrowserTab) -> Bool {
  keys(tab) == "3 keys left"
    and tab.count(css(".weight.inspected, .paw, .outcome")) == 0
    and tab.count(css(".hotspot")) == 32
}

test "a reload keeps the inspections, the spent key and what it found" {
  set_time_limit(120s)
  tab = open_at_teatime()
  inspect(tab, ["Promenade"])
  open_locker(tab, "Promenade")
  tab.reload()
  expect tab.texts(css(".inspections")) == ["1 inspected, par 9"] and keys(tab) == "2 keys left"

  choose(tab, "Promenade")
  expect tab.texts(css(".contents b"))[0] == "242 kg"
  expect tab.texts(role(:alert))
    == ["At 16:50 the locker held only crumbs and a blanket. He hides here at another hour."]
  expect tab.is_enabled("Open the locker")
  wind_to(tab, teatime)
  expect tab.is_disabled("Open the locker")
}

test "a lost search stays lost, and the next voyage has its own keys" {
  set_time_limit(120s)
  tab = open_at_teatime()
  for room in ["Library", "Galley", "Workshop"] { open_locker(tab, room) }
  tab.reload()
  expect tab.is_visible("He got away") and stars(tab) == []
  expect tab.count(css(".hotspot")) == 0 and tab.count(role(:button, "Open the locker")) == 0

  tab.click("Next voyage")
  expect tab.is_visible("Voyage 78") and is_untouched(tab)
  tab.visit("/?voyage=77")
  expect tab.is_visible("He got away")
}

test "the cat is kept, and a won search opens on its ending, with the replay waiting" {
  set_time_limit(120s)
  tab = open_at_teatime()
  inspect(tab, the_nine)
  ask_cat(tab)
  tab.reload()
  expect paw_prints_at(tab, teatime) == ["Cargo hold"]

  open_locker(tab, "Cargo hold")
  tab.visit("/")
  expect tab.is_visible("Voyage 77") and tab.is_visible("Found him!")
  expect stars(tab) == all_stars_but([:without_cat, :whole_day])
  expect tab.texts(css("#diary button")).size == 21
  wait(5s)
  expect clock_text(tab) == "16:50"
  tab.click("Replay")
  expect clock_text(tab) == "06:00" and tab.count(role(:button, "Pause")) == 1
}

test "going on to a voyage that has ended doesn't start its replay either" {
  set_time_limit(120s)
  tab = open_at_teatime()
  open_locker(tab, "Cargo hold")
  tab.visit("/?voyage=76")
  wind_to(tab, 0)
  for room in ["Rudder room", "Bridge", "Library"] { open_locker(tab, room) }
  wait(each(1s, 4s))
  tab.click("Next voyage")
  wait(5s)
  expect tab.is_visible("Found him!") and clock_text(tab) == "16:50"
}

test "two tabs share the keys, and only the one that ends the search plays the replay" {
  set_time_limit(120s)
  (one, other) = (open_at_teatime(), open_at_teatime())
  open_locker(one, "Library")
  open_locker(other, "Galley")
  expect (keys(one), keys(other)) == ("1 key left", "1 key left")

  open_locker(one, "Cargo hold")
  wait(5s)
  expect other.is_visible("Found him!") and clock_text(other) == "16:50"
  expect clock_text(one) < "12:00"
}

test "a tab that slept through another's moves has no keys of its own" {
  set_time_limit(120s)
  tab = open_at_teatime()
  missed = Saved { inspected: [:promenade], misses: [:library] }
  tab.store(:local, "search/77", missed.text(), is_heard: false)
  open_locker(tab, "Galley")
  expect keys(tab) == "1 key left"

  lost = Saved { inspected: [:promenade], misses: [:library, :galley, :bridge] }
  tab.store(:local, "search/77", lost.text(), is_heard: false)
  open_locker(tab, "Cargo hold")
  expect tab.is_visible("He got away") and stars(tab) == []
}

test "a tab catches up as it wakes" {
  tab = open_at_teatime()
  tab.hide()
  missed = Saved { inspected: [:promenade], misses: [:library] }
  tab.store(:local, "search/77", missed.text(), is_heard: false)
  tab.show()
  expect keys(tab) == "2 keys left"
}

test "the browser keeps only the player's moves and the voyage's number" {
  set_time_limit(120s)
  tab = open_at_teatime()
  inspect(tab, ["Promenade"])
  open_locker(tab, "Promenade")
  search = Saved { inspected: [:promenade], misses: [:promenade] }.text()
  expect all_saved(tab) == ["last-played 77", "search/77 {search}"]
}

test "a saved search that's nonsense, or that couldn't have happened, starts afresh" {
  set_time_limit(120s)
  tab = open_at_teatime()
  inspect(tab, ["Promenade"])
  begun = Saved { inspected: [:promenade] }
  text: Text = each(
    "nonsense",
    Saved { ..begun, misses: [:library, :galley, :bridge, :pantry] }.text(),
    Saved { ..begun, misses: [:library, :library] }.text(),
    Saved { ..begun, misses: [:cargo_hold] }.text(),
    Saved { ..begun, has_asked_cat: true }.text(),
    Saved { capture: :galley }.text(),
  )
  for key in tab.stored_keys(:local) { tab.store(:local, key, text, is_heard: false) }
  tab.reload()
  expect tab.is_visible("Voyage 77") and is_untouched(tab)

  inspect(tab, ["Galley"])
  tab.reload()
  expect tab.is_visible("1 inspected, par 9")
}

test "a search that's wiped during its ending starts afresh, with nothing following him" {
  set_time_limit(120s)
  tab = open_at_teatime()
  tab.set_frame_rate(10)
  open_locker(tab, "Cargo hold")
  wait(each(1s, 4s))
  tab.store(:local, "search/77", none)
  wait(4s)
  expect is_untouched(tab) and tab.count(css(".culprit")) == 0
  expect tab.bounding_box(css(".picture")).width <= tab.bounding_box(css(".stage")).width
}

test "an address with no voyage opens the one last played, or any one if that isn't known" {
  tab = open_tab("/")
  first = tab.address()
  tab.click("New voyage")
  second = tab.address()
  tab.visit("/")
  expect tab.address() == second and second != first

  tab.store(:local, "last-played", each("nonsense", "1000"))
  tab.visit("/")
  expect is_untouched(tab) and tab.address() != "/?voyage=1000"
}

fn is_warning(tab: BrowserTab) -> Bool { tab.has_text(css(".advice"), "isn't saving") }

test "with the storage full, the page says that it isn't saving, and the game still plays" {
  set_time_limit(120s)
  tab = open_blank_tab()
  tab.set_storage_full(true)
  tab.visit("/?voyage=77")
  expect is_warning(tab)
  inspect(tab, ["Promenade"])
  expect is_warning(tab)

  catch_him(tab)
  expect stars(tab).size == 3 and tab.is_visible("1 inspected, par 9")
  expect tab.is_visible("Oh, bother.") and is_warning(tab)
}

test "moves that couldn't be saved join another tab's, and are saved once there's room" {
  set_time_limit(120s)
  (one, other) = (open_at_teatime(), open_at_teatime())
  expect not is_warning(one)
  one.set_storage_full(true)
  open_locker(one, "Library")
  expect is_warning(one) and keys(one) == "2 keys left"

  one.set_storage_full(false)
  open_locker(other, "Galley")
  expect is_warning(one) and keys(one) == "1 key left"
  inspect(one, ["Promenade"])
  expect not is_warning(one) and keys(other) == "1 key left"
}

test "Back and Forward return to the searches that were left, even with the storage full" {
  set_time_limit(120s)
  tab = open_at_teatime()
  tab.set_storage_full(each(false, true))
  open_locker(tab, "Library")
  for _ in 0..2 { tab.press_in("New voyage", "enter") }
  tab.back()
  expect tab.is_visible("Voyage 78") and is_untouched(tab)
  inspect(tab, ["Galley"])

  tab.back()
  expect tab.is_visible("Voyage 77") and keys(tab) == "2 keys left"
  expect tab.count(css(".weight.inspected")) == 0
  tab.forward()
  expect tab.is_visible("Voyage 78") and keys(tab) == "3 keys left"
  expect tab.count(css(".weight.inspected")) == 1
}

test "Back from another page goes on with the search" {
  set_time_limit(120s)
  tab = open_at_teatime()
  open_locker(tab, "Library")
  tab.visit("/?voyage=5")
  tab.back()
  expect tab.is_visible("Voyage 77") and keys(tab) == "2 keys left"
}

// Browsers already hold texts like this, so it's written out in full.
const search_with_the_cat = `{"inspected":["promenade","fore_catwalk","rudder_room","pantry",`
  + `"engine_room","tail_winch","galley","mooring_room","wireless_room"],`
  + `"misses":[{"room":"library","tick":130}],"has_had_help":true,`
  + `"chalk":{"crosses":[],"rings":[[106,"galley"]]}}`

test "a saved search opens as it was left, and a move changes only its own part of the text" {
  set_time_limit(120s)
  tab = open_blank_tab()
  tab.store(:local, "search/77", search_with_the_cat)
  tab.visit("/?voyage=77")
  expect tab.is_visible("9 inspected, par 9") and keys(tab) == "2 keys left"
  expect marks_at(tab, tick_at(14, minute: 50)) == ["Galley: ring"]
  expect paw_prints_at(tab, tick_at(14, minute: 50)) == ["Galley"]

  cross(tab, "Bridge", tick_at(15))
  expect tab.stored(:local, "search/77")
    == search_with_the_cat.replace(`"crosses":[]`, `"crosses":[[106,"bridge"]]`)
}
