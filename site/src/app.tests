import test_tabs { css, open_tab }

with test_tabs

test "the cutaway shows every compartment, each with a locker" {
  tab = open_tab("/")
  expect tab.count(css(".interior .locker")) == 32
  expect tab.is_visible("Galley") and tab.is_visible("Aft catwalk")
}
