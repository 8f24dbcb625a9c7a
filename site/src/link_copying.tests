// Copying a link to the search, from the notebook.
import test_tabs { BrowserTab, css }
import ./helpers/answers { teatime }
import ./helpers/boxes { fits_window, is_inside }
import ./helpers/readings { all_saved }
import ./helpers/steps {
  cross_every_room, inspect, open_by, open_locker, open_voyage, wind_to, without_site,
}
import ./rules/clock { next }
import ./rules/linking { link_text }
import ./rules/resuming { resume }
import ./rules/spells { red_marks_of }
import ./rules/voyage { Voyage }
import ./state/copier { Copier }

with test_tabs

fn link_to_saved_search(tab: BrowserTab) -> Text {
  "/?search&voyage=77#" + link_text(77, resume(Voyage(77), tab.stored(:local, "search/77") else ""))
}

fn news(tab: BrowserTab) -> Text { tab.texts(css(".copy-link")).join("") }

test "copying a link, before, during or after a search, says so, and changes nothing" {
  set_time_limit(120s)
  tab = open_voyage(77)
  wind_to(tab, teatime)
  for room in ["Library", "Cargo hold"][..each(0..=2)] { open_locker(tab, room) }
  saved = all_saved(tab)

  tab.click("Notebook")
  expect not news(tab).contains("Copied")
  tab.click("Copy a link to my search")
  expect news(tab).contains("Copied") and tab.count(css(".copy-link input")) == 0
  expect without_site(tab.copied() else "") == link_to_saved_search(tab)
  expect all_saved(tab) == saved and tab.address() == "/?voyage=77"
}

type RefusingCopier {}

RefusingCopier is Copier {
  fn copy_text(self, _text: Str) -> Copier.copy_text { :refused }
}

test "a browser that won't copy shows the link, and even the longest fits a phone"
    with Copier = RefusingCopier {} {
  set_time_limit(120s)
  tab = open_by(:touch, 77)
  tab.resize(390, 844)
  if each(false, true) { cross_every_room(tab, red_marks_of(Voyage(77)).map(next)) }
  tab.click("Notebook")
  tab.click("Copy a link to my search")
  expect news(tab).contains("by hand") and not news(tab).lower_ascii().contains("copied")
  expect without_site(tab.value("Link to my search")) == link_to_saved_search(tab)
  expect tab.is_focused("Link to my search")

  notebook = tab.bounding_box(css(".notebook"))
  expect fits_window(notebook, 390.0, 844.0)
  for part in ["Close", "Copy a link to my search", "Link to my search"] {
    expect is_inside(tab.bounding_box(part), notebook)
  }

  expect not tab.overflows_horizontally(css("html, .notebook"))
  tab.screenshot("refused")
}

test "a link that's on show goes when another tab changes the search"
    with Copier = RefusingCopier {} {
  set_time_limit(120s)
  (one, other) = (open_voyage(77), open_voyage(77))
  one.click("Notebook")
  one.click("Copy a link to my search")
  expect one.count(css(".copy-link input")) == 1
  inspect(other, ["Galley"])
  expect one.count(css(".copy-link input")) == 0
  one.click("Copy a link to my search")
  expect without_site(one.value("Link to my search")) == link_to_saved_search(other)
}
