// No view is given the voyage during a search. These tests cover what the game's state could still
// give away, by the cat, the camera or the clock.
import test_tabs { BrowserTab, css, role, wait }
import ./helpers/readings { clock_tick, paw_prints_at }
import ./helpers/steps { ask_cat, choose, inspect, open_locker, open_voyage, wind_to }
import ./panels/lore { stowaway_name }
import ./rules/blueprint { has_way_between }
import ./rules/clock { Tick, all_ticks, previous }
import ./rules/ship { Room, rooms_in }
import ./rules/stowaway { Pose }
import ./rules/voyage { Voyage }

with test_tabs

fn signs_of_him(tab: BrowserTab) -> List<Text> {
  signs: List<Text> = [".culprit", ".trail", ".speech", ".secret-day", ".outcome"]
  signs.filter(sign => tab.count(css(sign)) > 0)
}

fn first_tick_in(voyage: Voyage, pose: Pose) -> Tick {
  voyage.stowaway.poses.find(pose) else panic("he never takes that pose")
}

test "nothing of him shows until the last key is used, whatever he's doing" {
  set_time_limit(120s)
  (number, pose) = each((3, Pose.hiding), (300, Pose.sneaking), (700, Pose.on_errand))
  (tab, voyage) = (open_voyage(number), Voyage(number))
  tick = first_tick_in(voyage, pose)
  his_room = voyage.stowaway.room_at(tick)
  wind_to(tab, tick)
  tab.set_frame_rate(4)
  for room in Room.all.filter(room => room != his_room)[..3] {
    inspect(tab, [room.label])
    choose(tab, his_room.label)
    wait(1s)
    expect signs_of_him(tab) == [] and tab.count(css(".paw")) == 0
    expect not tab.screen().contains(stowaway_name(number))
    open_locker(tab, room.label)
  }

  expect signs_of_him(tab).size == 5 and tab.screen().contains(stowaway_name(number))
}

test "inspecting the room that he's in shows only the stores and the manifest" {
  set_time_limit(120s)
  (tab, voyage) = (open_voyage(20), Voyage(20))
  tick = first_tick_in(voyage, each(Pose.hiding, Pose.on_errand))
  room = voyage.stowaway.room_at(tick)
  present = voyage.routines.filter(routine => routine.track.room_at(tick) == room)
  listed = present.map(routine => "{routine.entry.kilograms()} kg")

  wind_to(tab, tick)
  choose(tab, room.label)
  expect tab.texts(css(".contents b")) == ["{voyage.stores_in(room).booked} kg"] + listed
  tab.click("Inspect")
  expect tab.texts(css(".contents b")) == ["{voyage.stores_in(room).actual} kg"] + listed
  expect signs_of_him(tab) == []
}

// The clock, the camera and the choice of room have to behave as if he weren't aboard.
fn expect_ordinary_day(tab: BrowserTab, card: Str) {
  start = clock_tick(tab)
  wait(5s)
  expect clock_tick(tab) == start + 4
  expect tab.bounding_box(css(".picture")).width <= tab.bounding_box(css(".stage")).width
  expect tab.texts(css(".compartment h2")) == [card] and signs_of_him(tab) == []
}

test "a near miss doesn't move the camera, hurry the clock or choose his room" {
  set_time_limit(120s)
  tab = open_voyage(1)
  tab.set_frame_rate(10)

  // He's just above, in the sail loft.
  open_locker(tab, "Second class")
  expect tab.texts(role(:alert)) == ["At 06:00 the locker held only hats, hats and hats."]
  tab.click("Play")
  expect_ordinary_day(tab, "Second class")
}

test "the replay's camera and haste don't follow the next voyage's stowaway" {
  set_time_limit(180s)
  tab = open_voyage(1)
  tab.set_frame_rate(10)
  open_locker(tab, "Sail loft")
  wait(4s)
  tab.click("Next voyage")
  expect_ordinary_day(tab, "Choose a compartment")
}

// Where he could be at each tick, going only by the blueprint, the lamps and his frame.
fn plain_suspects(voyage: Voyage) -> List<List<Room>> {
  people = voyage.routines.filter(routine => routine.entry is :person(_))
  var by_tick = List<List<Room>>()
  var rooms: List<Room> = Room.all
  for tick in all_ticks + all_ticks {
    lit = people.flat_map(person => [
      person.track.room_at(previous(tick)),
      person.track.room_at(tick),
    ])
    rooms = rooms_in(voyage.stowaway.room_at(tick).frame).filter(
      to => rooms.any(
        from => from == to or (has_way_between(from, to) and not lit.has(from) and not lit.has(to))
      )
    )
    by_tick.push(rooms)
  }

  by_tick[all_ticks.size..]
}

test "the cat marks just what the player could have worked out, and only once she's asked" {
  set_time_limit(300s)
  number = each(5, 600)
  (tab, voyage) = (open_voyage(number), Voyage(number))
  inspect(tab, voyage.stores.filter(stores => stores.margin > 1).map(stores => stores.room.label))
  expect paw_prints_at(tab, 0) == []
  ask_cat(tab)

  suspects = plain_suspects(voyage)
  changes = all_ticks.filter(tick => suspects[tick] != suspects[previous(tick)])
  expect changes.any(tick => suspects[tick].size > 1)
  for tick in changes {
    expect (tick, paw_prints_at(tab, tick)) == (tick, suspects[tick].map(room => "{room.label}"))
  }

  expect signs_of_him(tab) == []
}
