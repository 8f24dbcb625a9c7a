// A link that's taken up: what it brings, and what it leaves alone.
import test_tabs { css, wait }
import ./helpers/answers { all_stars_but, teatime, the_nine }
import ./helpers/links { expect_half_done, expect_no_chalk, half_done_on_laptop, on_phone }
import ./helpers/readings { clock_text, keys, marks_at, notices, paw_prints_at, score, stars }
import ./helpers/steps {
  ask_cat, catch_him, copy_link, cross, cross_every_room, inspect, open_locker, open_voyage, ring,
  wind_to,
}
import ./rules/clock { next, tick_at }
import ./rules/spells { red_marks_of }
import ./rules/voyage { Voyage }

with test_tabs

test "a link brings the search to the phone, which keeps it, and leaves the laptop's alone" {
  set_time_limit(120s)
  laptop = half_done_on_laptop()
  phone = on_phone(copy_link(laptop))
  expect_half_done(phone)
  expect phone.address() == "/?voyage=77" and notices(phone) == ""
  expect_half_done(on_phone("/?voyage=77"))

  ring(phone, "Lookout", tick_at(12))
  ring(phone, "Promenade", tick_at(1))
  catch_him(phone)
  won = all_stars_but([:first_key])
  expect stars(phone) == won and phone.has_text(css(".advice"), "Got him!")
  phone.reload()
  expect stars(phone) == won and notices(phone) == ""
  expect_half_done(laptop)
}

test "the cat comes with the link" {
  set_time_limit(120s)
  laptop = open_voyage(77)
  inspect(laptop, the_nine)
  expect laptop.has_text(css(".advice"), "notebook")
  ask_cat(laptop)
  phone = on_phone(copy_link(laptop))
  expect paw_prints_at(phone, tick_at(14, minute: 50)) == ["Galley"]
  catch_him(phone)
  expect stars(phone) == all_stars_but([:without_cat, :whole_day])
}

test "a search that was won or lost opens on its ending, with no reveal" {
  set_time_limit(120s)
  is_won = each(true, false)
  laptop = open_voyage(77)
  for (room, hour) in [("Lookout", 12), ("Galley", 15), ("Promenade", 1)] {
    ring(laptop, room, tick_at(hour))
  }

  wind_to(laptop, teatime)
  rooms: List<Str> = if is_won { ["Cargo hold"] } else { ["Library", "Galley", "Workshop"] }
  for room in rooms { open_locker(laptop, room) }
  expect laptop.has_text(css(".advice"), "Now see how")

  phone = on_phone(copy_link(laptop))
  expect phone.texts(css(".outcome h2")) == [if is_won { "Found him!" } else { "He got away" }]
  expect stars(phone).size == if is_won { 4 } else { 0 }
  expect not phone.has_text(css(".advice"), "Now see how")
  wait(5s)
  expect clock_text(phone) == "16:50"
}

test "a link that's copied before any move opens a blank ship" {
  set_time_limit(120s)
  phone = on_phone(copy_link(open_voyage(1)))
  expect score(phone) == "Voyage 1, 0 inspected, par 10, 3 keys left" and notices(phone) == ""
  expect_no_chalk(phone)
}

test "a link holds a cross in every room in every spell" {
  set_time_limit(120s)
  firsts = red_marks_of(Voyage(77)).map(next)
  laptop = open_voyage(77)
  cross_every_room(laptop, firsts)
  phone = on_phone(copy_link(laptop))
  for first in firsts {
    wind_to(phone, first)
    expect phone.count(css(".chalk-cross:not(.faint)")) == 32
  }
}

test "a link that's taken up is copied back the same, whatever order the chalk was made in" {
  set_time_limit(120s)
  (laptop, phone) = (open_voyage(77), on_phone("/?voyage=77"))
  for room in ["Galley", "Bridge"] { cross(laptop, room, teatime) }
  cross(phone, "Bridge", teatime)
  link = copy_link(laptop)
  phone.visit(link)
  expect copy_link(phone) == link
}

test "a link changes no other voyage, even if its number is changed" {
  set_time_limit(120s)
  link = copy_link(half_done_on_laptop())
  phone = on_phone("/?voyage=78")
  inspect(phone, ["Galley"])
  before = (score(phone), phone.stored(:local, "search/78"))
  expect before.0.starts_with("Voyage 78, 1 inspected") and keys(phone) == "3 keys left"

  for number in ["78", "soon"] {
    phone.visit(link.replace("voyage=77", "voyage={number}"))
    expect score(phone) == before.0 and notices(phone).contains("link couldn't be read")
  }

  phone.visit(link)
  expect_half_done(phone)
  phone.back()
  expect (score(phone), phone.stored(:local, "search/78")) == before
  expect phone.stored_keys(:local) == ["last-played", "search/77", "search/78"]
  expect_no_chalk(phone)
}

test "a link can be pasted into a tab that's on its voyage, and another such tab hears of it" {
  set_time_limit(120s)
  link = copy_link(half_done_on_laptop())
  (one, other) = (on_phone("/?voyage=77"), on_phone("/?voyage=77"))
  one.visit(link)
  expect one.address() == "/?voyage=77"
  for tab in [one, other] { expect_half_done(tab) }
}

test "a reload, Back and Forward don't open the link again" {
  set_time_limit(120s)
  phone = on_phone(copy_link(half_done_on_laptop()))
  cross(phone, "Rose cabin", teatime)
  phone.reload()
  expect marks_at(phone, teatime) == []
  phone.click("New voyage")
  phone.back()
  expect marks_at(phone, teatime) == []
  phone.forward()
  expect phone.is_visible("Voyage 78") and notices(phone) == ""
}
