// The page as a whole. Each of its parts has a file of tests beside this one, and helpers/ has what
// they share.
import test_tabs { open_tab }
import ./helpers/answers { all_stars_but, the_nine }
import ./helpers/readings { clock_text, dark_rooms, rooms_with, stars, verdict }
import ./helpers/steps { ask_cat, inspect, open_locker, open_voyage }

with test_tabs

test "clicking about at random never breaks the page" {
  set_time_limit(300s)
  tab = open_voyage(each(3, 4))
  tab.set_frame_rate(2)
  tab.run_random_steps(60)
}

test "the first catch in README.md goes as it's told there" {
  set_time_limit(120s)
  tab = open_tab("/?voyage=77")
  tab.set_frame_rate(4)
  expect verdict(tab) == "He's in frames 1 to 10"
  inspect(tab, the_nine)
  expect tab.is_visible("9 inspected, par 9")

  tab.click("Notebook")
  tab.click("16:45 to 23:55")
  expect (clock_text(tab), verdict(tab)) == ("16:45", "He's in frame 5")
  expect not dark_rooms(tab).has("Galley")

  ask_cat(tab)
  expect rooms_with(tab, ".paw") == ["Cargo hold"]
  open_locker(tab, "Cargo hold")
  expect tab.is_visible("Found him!") and stars(tab) == all_stars_but([:without_cat, :whole_day])
}
