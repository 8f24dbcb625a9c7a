// The question that's asked before a link costs a begun search anything.
import test_tabs { BrowserTab, css, role, wait }
import ./helpers/answers { all_stars_but, teatime, the_nine }
import ./helpers/links {
  after_inspecting, expect_half_done, expect_question, friends_link, half_done_on_laptop,
  has_kept_its_own, link_to_a_loss, on_phone, phone_with_its_own_chalk,
}
import ./helpers/readings { clock_text, is_asking, keys, marks_at, notices, score, stars }
import ./helpers/steps { ask_cat, catch_him, copy_link, cross, open_locker, ring, wind_to }
import ./rules/clock { tick_at }
import ./rules/saved_texts { Saved }

with test_tabs

fn decline(tab: BrowserTab) {
  match each("button", "escape", "reload") {
    "button" => tab.click("Keep my search")
    "escape" => tab.press("escape")
    else => tab.reload()
  }

  expect not is_asking(tab) and notices(tab) == ""
}

fn expect_just_one_inspection(tab: BrowserTab) {
  expect score(tab) == "Voyage 77, 1 inspected, par 9, 3 keys left"
  expect tab.count(css(".outcome, .culprit")) == 0
}

test "a friend's lost search doesn't end mine until I've been told what it costs, and agreed" {
  set_time_limit(180s)
  (link, tab) = (link_to_a_loss(), after_inspecting(["Promenade"]))
  saved = tab.stored(:local, "search/77")
  tab.visit(link)
  expect_question(tab, "adds 1 inspection, spends 3 keys and ends your search")
  expect tab.stored(:local, "search/77") == saved and tab.count(css(".outcome, .culprit")) == 0

  decline(tab)
  expect_just_one_inspection(tab)
  tab.reload()
  expect_just_one_inspection(tab)
  expect tab.stored(:local, "search/77") == saved

  tab.visit(link)
  tab.click("Go on from the link")
  expect score(tab) == "Voyage 77, 2 inspected, par 9, 0 keys left" and not is_asking(tab)
  expect tab.is_visible("He got away") and not tab.has_text(css(".advice"), "Now see how")
}

test "one question names both the ending and the chalk, and doesn't give him away" {
  set_time_limit(180s)
  (link, tab) = (friends_link(["Promenade"], ["Cargo hold"]), after_inspecting(["Promenade"]))
  ring(tab, "Galley", tick_at(15))
  tab.visit(link)
  expect_question(tab, "ends your search and rubs out chalk of yours")
  expect tab.count(css(".outcome, .culprit")) == 0 and tab.texts(css(".clock")) != ["16:50"]

  decline(tab)
  expect_just_one_inspection(tab)
  expect marks_at(tab, tick_at(15)) == ["Galley: ring"]
}

test "a link that would only bring in the cat says just that" {
  set_time_limit(180s)
  (friend, tab) = (after_inspecting(the_nine, browser: "friend"), after_inspecting(the_nine))
  ask_cat(friend)
  tab.visit(copy_link(friend))
  expect_question(tab, "brings in the cat")
  expect tab.count(css(".paw")) == 0

  tab.click("Keep my search")
  catch_him(tab)
  expect stars(tab) == all_stars_but([:whole_day])
}

test "one cross begins a search, and a link's catch isn't counted among its keys" {
  set_time_limit(180s)
  (friend, tab) = (after_inspecting(["Galley"], browser: "friend"), after_inspecting([]))
  for player in [friend, tab] { cross(player, "Bridge", tick_at(15)) }
  wind_to(friend, teatime)
  for room in ["Library", "Cargo hold"] { open_locker(friend, room) }
  tab.visit(copy_link(friend))
  expect_question(tab, "adds 1 inspection, spends 1 key and ends your search")
}

test "a link that lacks some chalk asks first, and is then taken whole or not at all" {
  set_time_limit(180s)
  link = copy_link(half_done_on_laptop())
  phone = phone_with_its_own_chalk(link)
  saved = phone.stored(:local, "search/77")
  if each(true, false) { phone.click("Keep my search") } else { phone.press("escape") }
  expect phone.count(role(:dialog)) == 0 and phone.stored(:local, "search/77") == saved
  expect marks_at(phone, tick_at(15)) == ["Workshop: ring"] and keys(phone) == "3 keys left"

  phone.visit(link)
  phone.click("Go on from the link")
  expect_half_done(phone)
  expect not is_asking(phone) and notices(phone) == ""
  expect_half_done(on_phone("/?voyage=77"))
}

test "a search goes to the phone and comes back, with a question only about its ending" {
  set_time_limit(120s)
  laptop = half_done_on_laptop()
  link = copy_link(laptop)
  laptop.visit(link)
  expect notices(laptop) == "" and not is_asking(laptop)

  phone = on_phone(link)
  ring(phone, "Lookout", tick_at(12))
  catch_him(phone)
  laptop.visit(copy_link(phone))
  expect laptop.has_text(role(:dialog), "The link ends your search.")
  laptop.click("Go on from the link")
  expect stars(laptop) == stars(phone) and stars(laptop).size == 2
  expect marks_at(laptop, tick_at(12)) == ["Lookout: ring"] and notices(laptop) == ""
}

test "an ended search that's taken up after the question has no reveal either" {
  set_time_limit(120s)
  laptop = half_done_on_laptop()
  open_locker(laptop, "Cargo hold")
  phone = phone_with_its_own_chalk(copy_link(laptop))
  phone.click("Go on from the link")
  wait(5s)
  expect phone.is_visible("Found him!") and clock_text(phone) == "16:50"
}

test "a link asks nothing if there's no search here, if it only adds chalk, or if it's refused" {
  set_time_limit(180s)
  link = link_to_a_loss()
  phone = on_phone(link)
  expect phone.is_visible("He got away") and not is_asking(phone)

  (chalker, tab) =
    (after_inspecting(["Promenade"], browser: "chalker"), after_inspecting(["Promenade"]))
  ring(chalker, "Galley", tick_at(15))
  tab.visit(copy_link(chalker))
  expect not is_asking(tab) and marks_at(tab, tick_at(15)) == ["Galley: ring"]

  stray = after_inspecting(["Bridge"], browser: "stray")
  stray.visit(link)
  expect has_kept_its_own(stray) and not is_asking(stray)
  expect_just_one_inspection(stray)
}

test "chalk that was rubbed out again has begun a search, and a blank link hasn't" {
  set_time_limit(180s)
  (link, tab) = (link_to_a_loss(), after_inspecting([]))
  phone = on_phone(copy_link(tab))
  phone.visit(link)
  expect phone.is_visible("He got away") and not is_asking(phone)

  ring(tab, "Galley", tick_at(15))
  tab.click("Ring: here")
  expect marks_at(tab, tick_at(15)) == []
  tab.visit(link)
  expect_question(tab, "adds 2 inspections, spends 3 keys and ends your search")
}

test "a saved text that the page didn't write, and that holds no move, hasn't begun a search" {
  set_time_limit(180s)
  (link, tab) = (link_to_a_loss(), after_inspecting([]))
  tab.store(:local, "search/77", each("nonsense", `{}`))
  tab.visit(link)
  expect tab.is_visible("He got away") and not is_asking(tab)
}

test "a yes doesn't rub out a ring that another tab made while the question was open" {
  set_time_limit(180s)
  (link, tab) = (link_to_a_loss(), after_inspecting(["Promenade"]))
  ring(tab, "Lookout", tick_at(12))
  tab.visit(link)
  ring(after_inspecting([]), "Galley", tick_at(15))
  saved = tab.stored(:local, "search/77")
  if each(true, false) {
    tab.click("Go on from the link")
  } else {
    tab.double_click("Go on from the link")
  }

  expect tab.stored(:local, "search/77") == saved and is_asking(tab)
  tab.click("Go on from the link")
  expect tab.is_visible("He got away") and not is_asking(tab)
}

test "a yes stands if the link has come to cost less, and is asked for again if it costs more" {
  set_time_limit(180s)
  (link, tab) = (link_to_a_loss(), after_inspecting(["Promenade"]))
  tab.visit(link)
  ringed = Saved { inspected: [:promenade], rings: [(106, :galley)] }
  tab.store(:local, "search/77", ringed.text(), is_heard: each(true, false))
  tab.click("Go on from the link")
  expect_question(
    tab,
    "adds 1 inspection, spends 3 keys, ends your search and rubs out chalk of yours",
    reason: "Another tab has just changed your search.",
  )
  expect tab.stored(:local, "search/77") == ringed.text()

  tab.store(:local, "search/77", Saved { ..ringed, inspected: [:promenade, :galley] }.text())
  tab.click("Go on from the link")
  expect tab.is_visible("He got away") and not is_asking(tab)
}
