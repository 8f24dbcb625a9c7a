// On voyage 77 he rests in the observatory, the lookout, the galley, the cargo hold and the
// promenade.
import test_tabs { BrowserTab, css, open_tab, role, wait }
import ./helpers/answers { all_stars, all_stars_but, teatime, the_nine }
import ./helpers/readings { clock_text, stars }
import ./helpers/steps { ask_cat, cross, inspect, open_locker, open_voyage, ring, wind_to }
import ./rules/clock { tick_at }

with test_tabs

// Opens the notebook, and reads these columns of it, counting from 1.
fn read_notebook(tab: BrowserTab, columns: [Int]) -> List<List<Text>> {
  tab.click("Notebook")
  found = columns.map(column => tab.texts(css(".notebook td:nth-child({column})")))
  tab.click("Close")
  found
}

fn rings(tab: BrowserTab) -> List<Text> { read_notebook(tab, [2])[0] }

fn verdicts(tab: BrowserTab) -> List<Text> { read_notebook(tab, [4])[0] }

fn with_three_rings(afternoon: Str = "Galley") -> BrowserTab {
  tab = open_voyage(77)
  ring(tab, "Lookout", tick_at(12))
  ring(tab, afternoon, tick_at(15))
  ring(tab, "Promenade", tick_at(1))
  wind_to(tab, teatime)
  tab
}

test "the notebook lists the five rests, and names no room until one is ringed" {
  set_time_limit(120s)
  no_rings: List<Text> = List.filled(5, "No ring")
  expect read_notebook(open_voyage(77), [1, 2, 3]) == [
    ["03:15 to 10:40", "11:10 to 13:50", "14:50 to 16:00", "16:45 to 23:55", "00:55 to 02:05"],
    no_rings,
    [],
  ]
  expect read_notebook(open_voyage(1), [1, 2, 3]) == [
    ["04:00 to 08:35", "09:10 to 14:45", "15:15 to 17:45", "18:35 to 20:05", "20:55 to 03:10"],
    no_rings,
    [],
  ]
}

test "choosing a rest stops the clock at its start" {
  set_time_limit(120s)
  tab = open_tab("/?voyage=77")
  (rest, start) = each(("14:50 to 16:00", "14:50"), ("03:15 to 10:40", "03:15"))
  tab.click("Notebook")
  tab.click(rest)
  wait(3s)
  expect clock_text(tab) == start and tab.count(role(:dialog)) == 0
}

test "the notebook has each rest's ring, but no cross, and no ring from a shorter spell" {
  set_time_limit(120s)
  tab = open_voyage(77)
  ring(tab, "Bridge", tick_at(4))
  ring(tab, "Workshop", tick_at(16, minute: 40))
  ring(tab, "Rose cabin", teatime)
  ring(tab, "Cargo hold", tick_at(20))
  expect rings(tab) == ["Bridge", "No ring", "No ring", "Cargo hold", "No ring"]
  cross(tab, "Cargo hold", tick_at(20))
  expect rings(tab) == ["Bridge", "No ring", "No ring", "No ring", "No ring"]
}

test "after a catch it names his rooms, and the rest of the catch is right whatever its ring" {
  set_time_limit(120s)
  tab = with_three_rings()
  ring(tab, "Palm court", tick_at(6))
  ring(tab, "Rose cabin", teatime)
  open_locker(tab, "Cargo hold")
  expect stars(tab) == all_stars
  expect read_notebook(tab, [2, 3, 4]) == [
    ["Palm court", "Lookout", "Galley", "Rose cabin", "Promenade"],
    ["Observatory", "Lookout", "Galley", "Cargo hold", "Promenade"],
    ["Wrong", "Right", "Right", "Right", "Right"],
  ]
}

test "a wrong ring costs the fourth star, and is shown beside his room" {
  set_time_limit(120s)
  tab = with_three_rings(afternoon: "Workshop")
  open_locker(tab, "Cargo hold")
  expect stars(tab) == all_stars_but([:whole_day])
  expect read_notebook(tab, [2, 3, 4]).map(column => column[2]) == ["Workshop", "Galley", "Wrong"]
}

test "a lost search has its answers too, but no star" {
  set_time_limit(120s)
  tab = with_three_rings()
  ring(tab, "Cargo hold", teatime)
  for room in ["Library", "Galley"] { open_locker(tab, room) }
  expect verdicts(tab) == []
  open_locker(tab, "Workshop")
  expect stars(tab) == [] and verdicts(tab) == ["Blank", "Right", "Right", "Right", "Right"]
}

test "three rings and a catch in the fourth rest win four stars, which last through a reload" {
  set_time_limit(120s)
  tab = with_three_rings()
  open_locker(tab, "Cargo hold")
  expect stars(tab) == all_stars
  tab.reload()
  expect stars(tab) == all_stars and verdicts(tab) == ["Blank", "Right", "Right", "Right", "Right"]
}

test "a catch on his way, or in the rest through six, leaves all four rests to be ringed" {
  set_time_limit(120s)
  (room, tick, dawn) =
    each(("Workshop", tick_at(16, minute: 40), "Blank"), ("Observatory", tick_at(6), "Right"))
  is_ringed = each(false, true)
  tab = with_three_rings()
  if is_ringed { ring(tab, "Cargo hold", teatime) }
  wind_to(tab, tick)
  open_locker(tab, room)
  expect stars(tab) == if is_ringed { all_stars } else { all_stars_but([:whole_day]) }
  expect verdicts(tab)
    == [dawn, "Right", "Right", if is_ringed { "Right" } else { "Blank" }, "Right"]
}

test "a wrong key costs only its own star" {
  set_time_limit(120s)
  tab = with_three_rings()
  for room in ["Library", "Cargo hold"] { open_locker(tab, room) }
  expect stars(tab) == all_stars_but([:first_key])
}

test "the cat costs two stars, as her hint says" {
  set_time_limit(120s)
  tab = with_three_rings()

  // The promenade is next again, and a double click on it would zoom in.
  wait(1s)
  inspect(tab, the_nine)
  expect (tab.attribute("Ask the cat", "title") else "").contains("She costs two stars")
  ask_cat(tab)
  open_locker(tab, "Cargo hold")
  expect stars(tab) == all_stars_but([:without_cat, :whole_day])
}

test "the notebook explains the fourth star" {
  tab = open_voyage(77)
  tab.click("Notebook")
  for words in ["His whole day", "so it doesn't count", "before you open his locker"] {
    expect tab.has_text(role(:dialog), words)
  }
}
