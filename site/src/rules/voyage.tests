import ./clock { all_ticks, previous, tick_at }
import ./stowaway { Pose }
import ./track { Track }

// The stowaway hides in `home`, apart from one tick that he spends in `visited`.
fn with_visit(voyage: Voyage, home: Room, visited: Room, tick: Tick) -> Voyage? {
  var rooms = List.filled(ticks_per_day, home), poses = List.filled(ticks_per_day, Pose.hiding)
  rooms[tick] = visited
  poses[tick - 1..tick + 2].fill(:sneaking)
  stowaway = Stowaway { kilograms: 70, track: try Track.of(rooms), poses }
  Voyage.of(voyage.stores, voyage.routines, stowaway)
}

test "he may visit the dining saloon at night, but not during dinner" {
  voyage = Voyage(1)
  expect with_visit(voyage, :palm_court, :dining_saloon, tick_at(5)) is not none
  expect with_visit(voyage, :palm_court, :dining_saloon, tick_at(19, minute: 30)) is none
}

test "he can't come out of his locker in a cabin where people are asleep" {
  expect with_visit(Voyage(1), :rose_cabin, :rose_cabin, tick_at(4)) is none
}

test "nobody can be on the manifest twice" {
  voyage = Voyage(1)
  expect Voyage.of(voyage.stores, voyage.routines, voyage.stowaway) is not none
  expect Voyage.of(voyage.stores, voyage.routines + [voyage.routines[3]], voyage.stowaway) is none
}

test "a number always gives the same voyage, and the next number gives another" {
  expect Voyage(7).stowaway == Voyage(7).stowaway
  expect Voyage(7).stowaway != Voyage(8).stowaway
}

test "he goes out five times a day, and uses five lockers" {
  stowaway = Voyage(each(1..=20)).stowaway
  exits =
    all_ticks.filter(tick => stowaway.is_hiding(previous(tick)) and not stowaway.is_hiding(tick))
  expect exits.size == 5
  expect Set.of(exits.map(tick => stowaway.room_at(tick))).size == 5
}
