// A player wanders between two tabs and a few voyages, and each tab has to agree at every step with
// a plain tally of what was done on its voyage.
import random
import test_tabs { BrowserTab, css, open_tab, wait }
import ./helpers/readings { keys, rooms_with }
import ./helpers/steps { choose, wind_to }
import ./rules/ship { Room }
import ./rules/voyage { Voyage }

with test_tabs

type Step =
  | inspect
  | open_wrong_locker
  | open_his_locker
  | cross
  | ring
  | reload
  | visit
  | visit_top
  | new_voyage

// Some come up more often, so that searches last a while.
const step_pool: List<Step> = [
  :inspect, :inspect, :inspect, :open_wrong_locker, :open_wrong_locker, :open_wrong_locker,
  :open_wrong_locker, :open_his_locker, :reload, :reload, :visit, :visit_top, :new_voyage,
  :cross, :cross, :ring, :ring,
]

// He never hides in these, and he's hiding until seven.
const wrong_rooms: List<Room> = [:rudder_room, :library, :bridge]

data Tally {
  inspected: Set<Room> = Set(),
  tried: Set<(Room, Int)> = Set(),
  is_caught: Bool = false,
  // These are for the spell through six in the morning, which is the only one that's played in.
  crossed: Set<Room> = Set(),
  ringed: Set<Room> = Set(),
}

fn Tally.ending(self) -> List<Text> {
  if @is_caught { ["Found him!"] } else if @tried.size == 3 { ["He got away"] } else { [] }
}

fn expect_shown(tab: BrowserTab, number: Int, tally: Tally) {
  expect tab.address() == "/?voyage={number}" and tab.is_visible("Voyage {number}")
  expect keys(tab) == "{(3 - tally.tried.size).with_noun("key", "keys")} left"
  expect tab.texts(css(".outcome h2")) == tally.ending()
  expect tab.count(css(".culprit")) == tally.ending().size
  for room in wrong_rooms {
    is_inspected = tab.count(css(".weight.inspected[data-room={room.name}]")) == 1
    expect is_inspected == tally.inspected.has(room)
  }

  for (sign, rooms) in [("cross", tally.crossed), ("ring", tally.ringed)] {
    expect rooms_with(tab, ".chalk-{sign}")
      == Room.all.filter(room => rooms.has(room)).map(room => "{room.label}")
  }
}

fn press_on_card(tab: BrowserTab, room: Room, button: Str) {
  choose(tab, room.label)
  tab.click(button)
}

test "however the player reloads, or switches tabs and voyages, each search is as it was left" {
  set_time_limit(600s)
  var rng = random.new(each(1..=6))
  tabs = [open_tab("/?voyage=77"), open_tab("/?voyage=77")]
  for tab in tabs {
    tab.set_frame_rate(10)
    wind_to(tab, 0)
  }

  var numbers = [77, 77], last_played = 77
  var tallies = Map<Int, Tally>()
  for _ in 0..52 {
    (which, room, tick) = (rng.below(2), wrong_rooms[rng.below(3)], rng.below(2))
    tab = tabs[which]
    wind_to(tab, tick)
    edit tally = tallies.get_or_insert(numbers[which], Tally {})
    is_on = tally.ending().is_empty()
    match step_pool[rng.below(step_pool.size)] {
      :inspect if is_on and not tally.inspected.has(room) => {
        press_on_card(tab, room, "Inspect")
        tally.inspected.add(room)
      }
      :open_wrong_locker if is_on and not tally.tried.has((room, tick)) => {
        press_on_card(tab, room, "Open the locker")
        tally.tried.add((room, tick))
      }
      :open_his_locker if is_on => {
        press_on_card(tab, Voyage(numbers[which]).stowaway.room_at(tick), "Open the locker")
        tally.is_caught = true
      }
      :cross if is_on => {
        press_on_card(tab, room, "Cross: not here")
        _ = tally.ringed.swap_remove(room)
        if tally.crossed.has(room) {
          _ = tally.crossed.swap_remove(room)
        } else {
          tally.crossed.add(room)
        }
      }
      :ring if is_on => {
        press_on_card(tab, room, "Ring: here")
        _ = tally.crossed.swap_remove(room)
        tally.ringed = if tally.ringed.has(room) { Set() } else { Set.of([room]) }
      }
      :reload => tab.reload()
      :visit => {
        numbers[which] = 77 + rng.below(3)
        tab.visit("/?voyage={numbers[which]}")
      }
      :visit_top => {
        tab.visit("/")
        numbers[which] = last_played
      }
      :new_voyage => {
        tab.click("New voyage")
        numbers[which] += 1
      }
      else => continue
    }

    // This lets the camera settle, and keeps two clicks on a room from being a double tap.
    wait(1s)
    last_played = numbers[which]

    // A page opens at 09:15, which may be in another spell.
    wind_to(tab, tick)
    for i, number in numbers {
      expect_shown(tabs[i], number, tallies.get(number) else Tally {})
    }
  }
}
