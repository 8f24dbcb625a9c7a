// Which voyage the address opens, and going from one to another.
import test_tabs { css, open_tab }
import ./helpers/readings { is_untouched, keys }
import ./helpers/steps { inspect, open_at_teatime, open_locker, open_voyage }

with test_tabs

test "an address that names no real voyage gets a real one" {
  tab = open_tab(each("/", "/?voyage=0", "/?voyage=1000", "/?voyage=soon"))
  (_, number) = tab.address().cut('=')
  expect 1 <= ((number else "").to_int() else 0) <= 999
}

test "an address with no voyage opens the one last played, or any one if that isn't known" {
  tab = open_tab("/")
  first = tab.address()
  tab.click("New voyage")
  second = tab.address()
  tab.visit("/")
  expect tab.address() == second and second != first

  tab.store(:local, "last-played", each("nonsense", "1000"))
  tab.visit("/")
  expect is_untouched(tab) and tab.address() != "/?voyage=1000"
}

test "a new voyage keeps the search that it leaves, and the last voyage leads to the first" {
  tab = open_voyage(998)
  tab.click("New voyage")
  expect tab.is_visible("Voyage 999")

  inspect(tab, ["Galley"])
  tab.click("New voyage")
  expect tab.count(css("dialog")) == 0
  expect tab.is_visible("Voyage 1") and tab.count(css(".weight.inspected")) == 0
  tab.visit("/?voyage=999")
  expect tab.is_visible("Voyage 999") and tab.count(css(".weight.inspected")) == 1
}

test "Back and Forward return to the searches that were left, even with the storage full" {
  set_time_limit(120s)
  tab = open_at_teatime()
  tab.set_storage_full(each(false, true))
  open_locker(tab, "Library")
  for _ in 0..2 { tab.press_in("New voyage", "enter") }
  tab.back()
  expect tab.is_visible("Voyage 78") and is_untouched(tab)
  inspect(tab, ["Galley"])

  tab.back()
  expect tab.is_visible("Voyage 77") and keys(tab) == "2 keys left"
  expect tab.count(css(".weight.inspected")) == 0
  tab.forward()
  expect tab.is_visible("Voyage 78") and keys(tab) == "3 keys left"
  expect tab.count(css(".weight.inspected")) == 1
}

test "Back from another page goes on with the search" {
  set_time_limit(120s)
  tab = open_at_teatime()
  open_locker(tab, "Library")
  tab.visit("/?voyage=5")
  tab.back()
  expect tab.is_visible("Voyage 77") and keys(tab) == "2 keys left"
}
