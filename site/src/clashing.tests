// A link is opened in a browser that already has a search of its voyage.
import test_tabs { BrowserTab, css, open_blank_tab, role, wait }
import ./helpers/answers { teatime }
import ./helpers/links { expect_half_done, half_done_on_laptop, has_kept_its_own, on_phone }
import ./helpers/readings { clock_text, is_asking, keys, marks_at, notices, score, stars }
import ./helpers/steps {
  catch_him, copy_link, cross, inspect, open_locker, open_voyage, ring, wind_to,
}
import ./rules/clock { tick_at }
import ./rules/saved_texts { Saved }

with test_tabs

test "a search goes to the phone and comes back, with a question only about its ending" {
  set_time_limit(120s)
  laptop = half_done_on_laptop()
  link = copy_link(laptop)
  laptop.visit(link)
  expect notices(laptop) == "" and not is_asking(laptop)

  phone = on_phone(link)
  ring(phone, "Lookout", tick_at(12))
  catch_him(phone)
  laptop.visit(copy_link(phone))
  expect laptop.has_text(role(:dialog), "The link ends your search.")
  laptop.click("Go on from the link")
  expect stars(laptop) == stars(phone) and stars(laptop).size == 2
  expect marks_at(laptop, tick_at(12)) == ["Lookout: ring"] and notices(laptop) == ""
}

test "an old link gives back no key, forgets no inspection, and undoes no ending" {
  set_time_limit(180s)
  tab = open_voyage(77)
  blank = copy_link(tab)
  wind_to(tab, teatime)
  match each("key", "inspection", "ending") {
    "key" => open_locker(tab, "Library")
    "inspection" => inspect(tab, ["Galley"])
    else => open_locker(tab, "Cargo hold")
  }

  before = (score(tab), stars(tab), tab.stored(:local, "search/77"))
  tab.visit(blank)
  expect (score(tab), stars(tab), tab.stored(:local, "search/77")) == before
  expect has_kept_its_own(tab) and tab.address() == "/?voyage=77"
  tab.click("New voyage")
  expect notices(tab) == ""
}

test "a link that spent its key on another locker doesn't replace the phone's search" {
  set_time_limit(120s)
  link = copy_link(half_done_on_laptop())
  phone = on_phone("/?voyage=77")
  wind_to(phone, teatime)
  open_locker(phone, "Galley")
  phone.visit(link)
  expect score(phone) == "Voyage 77, 0 inspected, par 9, 2 keys left" and has_kept_its_own(phone)

  phone.resize(1440, 900)
  expect phone.bounding_box(css(".picture")).height == 480.0
}

test "a reload, Back and Forward don't open the link again" {
  set_time_limit(120s)
  phone = on_phone(copy_link(half_done_on_laptop()))
  cross(phone, "Rose cabin", teatime)
  phone.reload()
  expect marks_at(phone, teatime) == []
  phone.click("New voyage")
  phone.back()
  expect marks_at(phone, teatime) == []
  phone.forward()
  expect phone.is_visible("Voyage 78") and notices(phone) == ""
}

fn phone_with_its_own_chalk(link: Str) -> BrowserTab {
  phone = on_phone("/?voyage=77")
  ring(phone, "Workshop", tick_at(15))
  phone.visit(link)
  expect is_asking(phone) and keys(phone) == "3 keys left"
  phone
}

test "a link that lacks some chalk asks first, and is then taken whole or not at all" {
  set_time_limit(180s)
  link = copy_link(half_done_on_laptop())
  phone = phone_with_its_own_chalk(link)
  saved = phone.stored(:local, "search/77")
  if each(true, false) { phone.click("Keep my search") } else { phone.press("escape") }
  expect phone.count(role(:dialog)) == 0 and phone.stored(:local, "search/77") == saved
  expect marks_at(phone, tick_at(15)) == ["Workshop: ring"] and keys(phone) == "3 keys left"

  phone.visit(link)
  phone.click("Go on from the link")
  expect_half_done(phone)
  expect not is_asking(phone) and notices(phone) == ""
  expect_half_done(on_phone("/?voyage=77"))
}

test "an ended search that's taken up after the question has no reveal either" {
  set_time_limit(120s)
  laptop = half_done_on_laptop()
  open_locker(laptop, "Cargo hold")
  phone = phone_with_its_own_chalk(copy_link(laptop))
  phone.click("Go on from the link")
  wait(5s)
  expect phone.is_visible("Found him!") and clock_text(phone) == "16:50"
}

test "a key that another tab spends while the question is open stays spent" {
  set_time_limit(120s)
  phone = phone_with_its_own_chalk(copy_link(half_done_on_laptop()))
  spent = Saved { misses: [:galley] }.text()
  phone.store(:local, "search/77", spent, is_heard: each(true, false))
  phone.click("Go on from the link")
  expect has_kept_its_own(phone) and phone.stored(:local, "search/77") == spent
  expect score(phone) == "Voyage 77, 0 inspected, par 9, 2 keys left"
}

test "a link that couldn't be saved keeps the ring that another tab then saves" {
  set_time_limit(120s)
  laptop = open_voyage(77)
  inspect(laptop, ["Promenade"])

  // The link's own ring, in the same spell, has to give way too.
  if each(false, true) { ring(laptop, "Workshop", tick_at(15)) }
  one = open_blank_tab(browser: "phone")
  one.set_storage_full(true)
  one.visit(copy_link(laptop))
  expect one.is_visible("1 inspected, par 9") and notices(one).contains("isn't saving")

  one.set_storage_full(false)
  other = on_phone("/?voyage=77")
  ring(other, "Galley", tick_at(15))
  expect marks_at(one, tick_at(15)) == ["Galley: ring"]
  inspect(one, ["Pantry"])
  for tab in [one, other] {
    tab.reload()
    expect tab.is_visible("2 inspected, par 9") and marks_at(tab, tick_at(15)) == ["Galley: ring"]
  }
}

test "an unsaved link rubs out just the chalk that was agreed, and gives way to a saved move" {
  set_time_limit(120s)
  one = phone_with_its_own_chalk(copy_link(half_done_on_laptop()))
  one.set_storage_full(true)
  one.click("Go on from the link")
  one.set_storage_full(false)
  other = on_phone("/?voyage=77")
  cross(other, "Bridge", tick_at(15))
  expect marks_at(one, tick_at(15)) == ["Bridge: cross", "Galley: ring"]
  expect score(one) == "Voyage 77, 1 inspected, par 9, 2 keys left"

  inspect(other, ["Pantry"])
  expect marks_at(one, tick_at(15)) == ["Bridge: cross", "Workshop: ring"]
  expect score(one) == "Voyage 77, 1 inspected, par 9, 3 keys left"
}

test "an ended search takes its own link without a word, and refuses one with other chalk" {
  set_time_limit(120s)
  (tab, friend) = (open_voyage(77), open_voyage(77, browser: "friend"))
  cross(friend, "Bridge", tick_at(15))
  for player in [tab, friend] {
    inspect(player, ["Promenade"])
    catch_him(player)
  }

  tab.visit(copy_link(tab))
  expect tab.is_visible("Found him!") and notices(tab) == "" and not is_asking(tab)
  tab.visit(copy_link(friend))
  expect has_kept_its_own(tab) and marks_at(tab, tick_at(15)) == []
}

test "a link that's taken up is copied back the same, whatever order the chalk was made in" {
  set_time_limit(120s)
  (laptop, phone) = (open_voyage(77), on_phone("/?voyage=77"))
  for room in ["Galley", "Bridge"] { cross(laptop, room, teatime) }
  cross(phone, "Bridge", teatime)
  link = copy_link(laptop)
  phone.visit(link)
  expect copy_link(phone) == link
}
