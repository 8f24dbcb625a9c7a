// A link that's taken up while the browser's storage is full.
import test_tabs { open_blank_tab }
import ./helpers/links { expect_half_done, half_done_on_laptop, on_phone, phone_with_its_own_chalk }
import ./helpers/readings { marks_at, notices, score }
import ./helpers/steps { copy_link, cross, inspect, open_voyage, ring }
import ./rules/clock { tick_at }

with test_tabs

test "with the storage full, a link's search still plays, and is saved once there's room" {
  set_time_limit(120s)
  link = copy_link(half_done_on_laptop())
  phone = open_blank_tab(browser: "phone")
  phone.set_storage_full(true)
  phone.visit(link)
  cross(phone, "Bridge", 0)
  expect_half_done(phone)
  expect notices(phone).contains("isn't saving")

  phone.set_storage_full(false)
  cross(phone, "Pantry", 0)
  phone.reload()
  expect_half_done(phone)
  expect marks_at(phone, 0) == ["Pantry: cross", "Bridge: cross"] and notices(phone) == ""
}

test "a link that couldn't be saved keeps the ring that another tab then saves" {
  set_time_limit(120s)
  laptop = open_voyage(77)
  inspect(laptop, ["Promenade"])

  // The link's own ring, in the same spell, has to give way too.
  if each(false, true) { ring(laptop, "Workshop", tick_at(15)) }
  one = open_blank_tab(browser: "phone")
  one.set_storage_full(true)
  one.visit(copy_link(laptop))
  expect one.is_visible("1 inspected, par 9") and notices(one).contains("isn't saving")

  one.set_storage_full(false)
  other = on_phone("/?voyage=77")
  ring(other, "Galley", tick_at(15))
  expect marks_at(one, tick_at(15)) == ["Galley: ring"]
  inspect(one, ["Pantry"])
  for tab in [one, other] {
    tab.reload()
    expect tab.is_visible("2 inspected, par 9") and marks_at(tab, tick_at(15)) == ["Galley: ring"]
  }
}

test "an unsaved link rubs out just the chalk that was agreed, and gives way to a saved move" {
  set_time_limit(120s)
  one = phone_with_its_own_chalk(copy_link(half_done_on_laptop()))
  one.set_storage_full(true)
  one.click("Go on from the link")
  one.set_storage_full(false)
  other = on_phone("/?voyage=77")
  cross(other, "Bridge", tick_at(15))
  expect marks_at(one, tick_at(15)) == ["Bridge: cross", "Galley: ring"]
  expect score(one) == "Voyage 77, 1 inspected, par 9, 2 keys left"

  inspect(other, ["Pantry"])
  expect marks_at(one, tick_at(15)) == ["Bridge: cross", "Workshop: ring"]
  expect score(one) == "Voyage 77, 1 inspected, par 9, 3 keys left"
}
