// A link that's refused, since it can't be read or would undo a move.
import test_tabs { css }
import ./helpers/answers { teatime }
import ./helpers/links {
  after_inspecting, expect_half_done, expect_no_chalk, expect_question, friends_link,
  half_done_on_laptop, has_kept_its_own, on_phone, phone_with_its_own_chalk,
}
import ./helpers/readings { is_asking, marks_at, notices, score, stars }
import ./helpers/steps { catch_him, copy_link, cross, inspect, open_locker, open_voyage, wind_to }
import ./rules/clock { tick_at }
import ./rules/saved_texts { Saved }

with test_tabs

test "a link that's cut short or garbled opens just its voyage, and the page says so" {
  set_time_limit(120s)
  link = copy_link(half_done_on_laptop())
  for spoiled in [
    link.first_bytes(link.size - 5),
    link.first_bytes(60),
    link.cut('#').0 + "#",
    link.cut('#').0,
    link + "%E0%A",
  ] {
    phone = on_phone(spoiled)
    expect score(phone) == "Voyage 77, 0 inspected, par 9, 3 keys left"
    expect notices(phone).contains("link couldn't be read") and phone.address() == "/?voyage=77"
    expect_no_chalk(phone)
    phone.close()
  }

  // The ordinary address would go on from the phone's own search.
  phone = on_phone(link)
  phone.visit(link.first_bytes(link.size - 5))
  expect_half_done(phone)
  expect notices(phone).contains("link couldn't be read")
  inspect(phone, ["Galley"])
  expect notices(phone) == ""
}

test "an old link gives back no key, forgets no inspection, and undoes no ending" {
  set_time_limit(180s)
  tab = open_voyage(77)
  blank = copy_link(tab)
  wind_to(tab, teatime)
  match each("key", "inspection", "ending") {
    "key" => open_locker(tab, "Library")
    "inspection" => inspect(tab, ["Galley"])
    else => open_locker(tab, "Cargo hold")
  }

  before = (score(tab), stars(tab), tab.stored(:local, "search/77"))
  tab.visit(blank)
  expect (score(tab), stars(tab), tab.stored(:local, "search/77")) == before
  expect has_kept_its_own(tab) and tab.address() == "/?voyage=77"
  tab.click("New voyage")
  expect notices(tab) == ""
}

test "a link that spent its key on another locker doesn't replace the phone's search" {
  set_time_limit(120s)
  link = copy_link(half_done_on_laptop())
  phone = on_phone("/?voyage=77")
  wind_to(phone, teatime)
  open_locker(phone, "Galley")
  phone.visit(link)
  expect score(phone) == "Voyage 77, 0 inspected, par 9, 2 keys left" and has_kept_its_own(phone)

  phone.resize(1440, 900)
  expect phone.bounding_box(css(".picture")).height == 480.0
}

test "an ended search takes its own link without a word, and refuses one with other chalk" {
  set_time_limit(120s)
  (tab, friend) = (open_voyage(77), open_voyage(77, browser: "friend"))
  cross(friend, "Bridge", tick_at(15))
  for player in [tab, friend] {
    inspect(player, ["Promenade"])
    catch_him(player)
  }

  tab.visit(copy_link(tab))
  expect tab.is_visible("Found him!") and notices(tab) == "" and not is_asking(tab)
  tab.visit(copy_link(friend))
  expect has_kept_its_own(tab) and marks_at(tab, tick_at(15)) == []
}

test "a key that another tab spends while the question is open stays spent" {
  set_time_limit(120s)
  phone = phone_with_its_own_chalk(copy_link(half_done_on_laptop()))
  spent = Saved { misses: [:galley] }.text()
  phone.store(:local, "search/77", spent, is_heard: each(true, false))
  phone.click("Go on from the link")
  expect has_kept_its_own(phone) and phone.stored(:local, "search/77") == spent
  expect score(phone) == "Voyage 77, 0 inspected, par 9, 2 keys left"
}

test "a yes is refused if another tab has caught him meanwhile" {
  set_time_limit(180s)
  (link, tab) = (friends_link(["Promenade", "Galley"], []), after_inspecting(["Promenade"]))
  tab.visit(link)
  expect_question(tab, "adds 1 inspection")
  other = after_inspecting([])
  catch_him(other)
  tab.click("Go on from the link")
  expect has_kept_its_own(tab) and not is_asking(tab)
  expect tab.is_visible("1 inspected, par 9") and tab.is_visible("Found him!")
}
