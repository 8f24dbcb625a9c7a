import ./clock { all_ticks, previous, tick_at }
import ./samples { carrying, visiting }

test "he may visit the dining saloon at night, but not during dinner" {
  expect carrying(visiting(:palm_court, :dining_saloon, tick_at(5))) is not none
  expect carrying(visiting(:palm_court, :dining_saloon, tick_at(19, minute: 30))) is none
}

test "he can't come out of his locker in a cabin where people are asleep" {
  expect carrying(visiting(:rose_cabin, :rose_cabin, tick_at(4))) is none
}

test "nobody can be on the manifest twice" {
  voyage = Voyage(1)
  expect Voyage.of(voyage.stores, voyage.routines, voyage.stowaway) is not none
  expect Voyage.of(voyage.stores, voyage.routines + [voyage.routines[3]], voyage.stowaway) is none
}

test "a number always gives the same voyage, and the next number gives another" {
  expect Voyage(7).stowaway == Voyage(7).stowaway
  expect Voyage(7).stowaway != Voyage(8).stowaway
}

test "he goes out five times a day, and uses five lockers" {
  stowaway = Voyage(each(1..=20)).stowaway
  exits =
    all_ticks.filter(tick => stowaway.is_hiding(previous(tick)) and not stowaway.is_hiding(tick))
  expect exits.size == 5
  expect Set.of(exits.map(tick => stowaway.room_at(tick))).size == 5
}
