// The stars that a catch earns. The two that the cat costs are in cat.tests.
import test_tabs
import ./helpers/answers { all_stars, all_stars_but, teatime, worst_rooms }
import ./helpers/readings { notebook_verdicts, read_notebook, stars }
import ./helpers/steps { inspect, open_locker, open_voyage, ring, wind_to, with_three_rings }
import ./rules/clock { tick_at }
import ./rules/voyage { Voyage }

with test_tabs

test "the right locker, after par inspections, earns every star that needs no chalk" {
  set_time_limit(120s)
  tab = open_voyage(1)
  inspect(tab, worst_rooms)
  expect tab.is_visible("10 inspected, par 10")
  wind_to(tab, tick_at(10))
  open_locker(tab, "Laundry")
  expect tab.is_visible("Found him!")
  expect tab.is_visible("Laundry, 10:00. It's Nico Ferrante, who is late for his own wedding.")
  expect stars(tab) == all_stars_but([:whole_day], par: 10)
}

test "a player who breaks a tie the other way is still within par" {
  set_time_limit(120s)
  (tab, voyage) = (open_voyage(18), Voyage(18))
  ranked = voyage.stores.reversed().sorted_by(stores => -stores.margin * stores.room.arm().abs())
  for worst in ranked {
    if not tab.is_disabled("Ask the cat") { break }
    inspect(tab, [worst.room.label])
  }

  open_locker(tab, voyage.stowaway.room_at(0).label)
  expect stars(tab) == all_stars_but([:whole_day], par: 10)
}

test "a wrong key costs only its own star" {
  set_time_limit(120s)
  tab = with_three_rings()
  for room in ["Library", "Cargo hold"] { open_locker(tab, room) }
  expect stars(tab) == all_stars_but([:first_key])
}

test "three rings and a catch in the fourth rest win four stars, which last through a reload" {
  set_time_limit(120s)
  tab = with_three_rings()
  open_locker(tab, "Cargo hold")
  expect stars(tab) == all_stars
  tab.reload()
  expect stars(tab) == all_stars
    and notebook_verdicts(tab) == ["Blank", "Right", "Right", "Right", "Right"]
}

test "a wrong ring costs the fourth star, and is shown beside his room" {
  set_time_limit(120s)
  tab = with_three_rings(afternoon: "Workshop")
  open_locker(tab, "Cargo hold")
  expect stars(tab) == all_stars_but([:whole_day])
  expect read_notebook(tab, [2, 3, 4]).map(column => column[2]) == ["Workshop", "Galley", "Wrong"]
}

test "a catch on his way, or in the rest through six, leaves all four rests to be ringed" {
  set_time_limit(120s)
  (room, tick, dawn) =
    each(("Workshop", tick_at(16, minute: 40), "Blank"), ("Observatory", tick_at(6), "Right"))
  is_ringed = each(false, true)
  tab = with_three_rings()
  if is_ringed { ring(tab, "Cargo hold", teatime) }
  wind_to(tab, tick)
  open_locker(tab, room)
  expect stars(tab) == if is_ringed { all_stars } else { all_stars_but([:whole_day]) }
  expect notebook_verdicts(tab)
    == [dawn, "Right", "Right", if is_ringed { "Right" } else { "Blank" }, "Right"]
}
