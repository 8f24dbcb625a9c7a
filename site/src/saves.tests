// What the browser keeps of a search. On voyage 77 he's in the cargo hold at 16:50, and hides in
// the promenade at night.
import test_tabs { BrowserTab, css, open_blank_tab, role, wait }
import ./helpers/answers { all_stars_but, teatime, the_nine }
import ./helpers/readings {
  all_saved, clock_text, is_untouched, is_warning_of_storage, keys, marks, marks_at, paw_prints_at,
  stars,
}
import ./helpers/steps {
  ask_cat, catch_him, choose, cross, inspect, open_at_teatime, open_locker, open_voyage, ring,
  wind_to,
}
import ./rules/clock { tick_at }
import ./rules/saved_texts { Saved }

with test_tabs

test "a reload keeps the inspections, the spent key and what it found" {
  set_time_limit(120s)
  tab = open_at_teatime()
  inspect(tab, ["Promenade"])
  open_locker(tab, "Promenade")
  tab.reload()
  expect tab.texts(css(".inspections")) == ["1 inspected, par 9"] and keys(tab) == "2 keys left"

  choose(tab, "Promenade")
  expect tab.texts(css(".contents b"))[0] == "242 kg"
  expect tab.texts(role(:alert))
    == ["At 16:50 the locker held only crumbs and a blanket. He hides here at another hour."]
  expect tab.is_enabled("Open the locker")
  wind_to(tab, teatime)
  expect tab.is_disabled("Open the locker")
}

test "a lost search stays lost, and the next voyage has its own keys" {
  set_time_limit(120s)
  tab = open_at_teatime()
  for room in ["Library", "Galley", "Workshop"] { open_locker(tab, room) }
  tab.reload()
  expect tab.is_visible("He got away") and stars(tab) == []
  expect tab.count(css(".hotspot")) == 0 and tab.count(role(:button, "Open the locker")) == 0

  tab.click("Next voyage")
  expect tab.is_visible("Voyage 78") and is_untouched(tab)
  tab.visit("/?voyage=77")
  expect tab.is_visible("He got away")
}

test "the cat is kept, and a won search opens on its ending, with the replay waiting" {
  set_time_limit(120s)
  tab = open_at_teatime()
  inspect(tab, the_nine)
  ask_cat(tab)
  tab.reload()
  expect paw_prints_at(tab, teatime) == ["Cargo hold"]

  open_locker(tab, "Cargo hold")
  tab.visit("/")
  expect tab.is_visible("Voyage 77") and tab.is_visible("Found him!")
  expect stars(tab) == all_stars_but([:without_cat, :whole_day])
  expect tab.texts(css("#diary button")).size == 21
  wait(5s)
  expect clock_text(tab) == "16:50"
  tab.click("Replay")
  expect clock_text(tab) == "06:00" and tab.count(role(:button, "Pause")) == 1
}

test "going on to a voyage that has ended doesn't start its replay either" {
  set_time_limit(120s)
  tab = open_at_teatime()
  open_locker(tab, "Cargo hold")
  tab.visit("/?voyage=76")
  wind_to(tab, 0)
  for room in ["Rudder room", "Bridge", "Library"] { open_locker(tab, room) }
  wait(each(1s, 4s))
  tab.click("Next voyage")
  wait(5s)
  expect tab.is_visible("Found him!") and clock_text(tab) == "16:50"
}

test "the browser keeps only the player's moves and the voyage's number" {
  set_time_limit(120s)
  tab = open_at_teatime()
  inspect(tab, ["Promenade"])
  open_locker(tab, "Promenade")
  search = Saved { inspected: [:promenade], misses: [:promenade] }.text()
  expect all_saved(tab) == ["last-played 77", "search/77 {search}"]
}

test "a saved search that's nonsense, or that couldn't have happened, starts afresh" {
  set_time_limit(120s)
  tab = open_at_teatime()
  inspect(tab, ["Promenade"])
  begun = Saved { inspected: [:promenade] }
  text: Text = each(
    "nonsense",
    Saved { ..begun, misses: [:library, :galley, :bridge, :pantry] }.text(),
    Saved { ..begun, misses: [:library, :library] }.text(),
    Saved { ..begun, misses: [:cargo_hold] }.text(),
    Saved { ..begun, has_asked_cat: true }.text(),
    Saved { capture: :galley }.text(),
  )
  for key in tab.stored_keys(:local) { tab.store(:local, key, text, is_heard: false) }
  tab.reload()
  expect tab.is_visible("Voyage 77") and is_untouched(tab)

  inspect(tab, ["Galley"])
  tab.reload()
  expect tab.is_visible("1 inspected, par 9")
}

test "a search that's wiped during its ending starts afresh, with nothing following him" {
  set_time_limit(120s)
  tab = open_at_teatime()
  tab.set_frame_rate(10)
  open_locker(tab, "Cargo hold")
  wait(each(1s, 4s))
  tab.store(:local, "search/77", none)
  wait(4s)
  expect is_untouched(tab) and tab.count(css(".culprit")) == 0
  expect tab.bounding_box(css(".picture")).width <= tab.bounding_box(css(".stage")).width
}

test "with the storage full, the page says that it isn't saving, and the game still plays" {
  set_time_limit(120s)
  tab = open_blank_tab()
  tab.set_storage_full(true)
  tab.visit("/?voyage=77")
  expect is_warning_of_storage(tab)
  inspect(tab, ["Promenade"])
  expect is_warning_of_storage(tab)

  catch_him(tab)
  expect stars(tab).size == 3 and tab.is_visible("1 inspected, par 9")
  expect tab.is_visible("Oh, bother.") and is_warning_of_storage(tab)
}

// Browsers already hold texts like this, so it's written out in full.
const search_with_the_cat = `{"inspected":["promenade","fore_catwalk","rudder_room","pantry",`
  + `"engine_room","tail_winch","galley","mooring_room","wireless_room"],`
  + `"misses":[{"room":"library","tick":130}],"has_had_help":true,`
  + `"chalk":{"crosses":[],"rings":[[106,"galley"]]}}`

test "a saved search opens as it was left, and a move changes only its own part of the text" {
  set_time_limit(120s)
  tab = open_blank_tab()
  tab.store(:local, "search/77", search_with_the_cat)
  tab.visit("/?voyage=77")
  expect tab.is_visible("9 inspected, par 9") and keys(tab) == "2 keys left"
  expect marks_at(tab, tick_at(14, minute: 50)) == ["Galley: ring"]
  expect paw_prints_at(tab, tick_at(14, minute: 50)) == ["Galley"]

  cross(tab, "Bridge", tick_at(15))
  expect tab.stored(:local, "search/77")
    == search_with_the_cat.replace(`"crosses":[]`, `"crosses":[[106,"bridge"]]`)
}

// The page wrote these texts before it had chalk.
const old_search =
  `{"inspected":["promenade"],"misses":[{"room":"promenade","tick":130}],"has_had_help":false}`

const old_win =
  `{"inspected":[],"misses":[],"capture":{"room":"cargo_hold","tick":130},"has_had_help":false}`

fn open_saved(text: Str) -> BrowserTab {
  tab = open_voyage(77)
  tab.store(:local, "search/77", text, is_heard: false)
  tab.reload()
  tab
}

test "a search from before there was chalk opens as it was left, and can be chalked" {
  tab = open_saved(old_search)
  expect tab.is_visible("1 inspected, par 9") and keys(tab) == "2 keys left"
  expect marks_at(tab, teatime) == []
  cross(tab, "Rose cabin", teatime)
  ring(tab, "Cargo hold", teatime)
  expect marks(tab) == ["Rose cabin: cross", "Cargo hold: ring"] and keys(tab) == "2 keys left"
  expect tab.is_visible("1 inspected, par 9")
}

test "a win from before there was chalk keeps its three stars, and hasn't the fourth" {
  tab = open_saved(old_win)
  expect stars(tab) == all_stars_but([:whole_day])
  expect tab.texts(css(".stars li:not(.earned)")) == ["Missed: His whole day"]
}
