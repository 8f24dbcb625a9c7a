// The notebook. On voyage 77 he rests in the observatory, the lookout, the galley, the cargo hold
// and the promenade.
import test_tabs { BrowserTab, open_tab, role, wait }
import ./helpers/answers { all_stars, teatime }
import ./helpers/readings { clock_text, notebook_verdicts, read_notebook, stars }
import ./helpers/steps { cross, open_locker, open_voyage, ring, with_three_rings }
import ./rules/clock { tick_at }

with test_tabs

fn rings(tab: BrowserTab) -> List<Text> { read_notebook(tab, [2])[0] }

test "the notebook lists the five rests, and names no room until one is ringed" {
  set_time_limit(120s)
  no_rings: List<Text> = List.filled(5, "No ring")
  expect read_notebook(open_voyage(77), [1, 2, 3]) == [
    ["03:15 to 10:40", "11:10 to 13:50", "14:50 to 16:00", "16:45 to 23:55", "00:55 to 02:05"],
    no_rings,
    [],
  ]
  expect read_notebook(open_voyage(1), [1, 2, 3]) == [
    ["04:00 to 08:35", "09:10 to 14:45", "15:15 to 17:45", "18:35 to 20:05", "20:55 to 03:10"],
    no_rings,
    [],
  ]
}

test "choosing a rest stops the clock at its start" {
  set_time_limit(120s)
  tab = open_tab("/?voyage=77")
  (rest, start) = each(("14:50 to 16:00", "14:50"), ("03:15 to 10:40", "03:15"))
  tab.click("Notebook")
  tab.click(rest)
  wait(3s)
  expect clock_text(tab) == start and tab.count(role(:dialog)) == 0
}

test "the notebook has each rest's ring, but no cross, and no ring from a shorter spell" {
  set_time_limit(120s)
  tab = open_voyage(77)
  ring(tab, "Bridge", tick_at(4))
  ring(tab, "Workshop", tick_at(16, minute: 40))
  ring(tab, "Rose cabin", teatime)
  ring(tab, "Cargo hold", tick_at(20))
  expect rings(tab) == ["Bridge", "No ring", "No ring", "Cargo hold", "No ring"]
  cross(tab, "Cargo hold", tick_at(20))
  expect rings(tab) == ["Bridge", "No ring", "No ring", "No ring", "No ring"]
}

test "after a catch it names his rooms, and the rest of the catch is right whatever its ring" {
  set_time_limit(120s)
  tab = with_three_rings()
  ring(tab, "Palm court", tick_at(6))
  ring(tab, "Rose cabin", teatime)
  open_locker(tab, "Cargo hold")
  expect stars(tab) == all_stars
  expect read_notebook(tab, [2, 3, 4]) == [
    ["Palm court", "Lookout", "Galley", "Rose cabin", "Promenade"],
    ["Observatory", "Lookout", "Galley", "Cargo hold", "Promenade"],
    ["Wrong", "Right", "Right", "Right", "Right"],
  ]
}

test "a lost search has its answers too, but no star" {
  set_time_limit(120s)
  tab = with_three_rings()
  ring(tab, "Cargo hold", teatime)
  for room in ["Library", "Galley"] { open_locker(tab, room) }
  expect notebook_verdicts(tab) == []
  open_locker(tab, "Workshop")
  expect stars(tab) == []
    and notebook_verdicts(tab) == ["Blank", "Right", "Right", "Right", "Right"]
}

test "the notebook explains the fourth star" {
  tab = open_voyage(77)
  tab.click("Notebook")
  for words in ["His whole day", "so it doesn't count", "before you open his locker"] {
    expect tab.has_text(role(:dialog), words)
  }
}
