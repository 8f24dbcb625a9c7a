import ./clock { all_ticks }
import ./voyage { voyage_count }

test "every voyage can be made, with the whole manifest aboard, and four lockers can be deduced" {
  set_time_limit(600s)
  for number in 1..=voyage_count {
    voyage = Voyage(number)
    expect voyage.routines.size == 21 and 1 <= par(voyage) <= 20

    suspects = suspects_by_tick(voyage)
    expect all_ticks.all(tick => suspects[tick].has(voyage.stowaway.room_at(tick)))
    certain = all_ticks.filter(tick => voyage.stowaway.is_hiding(tick) and suspects[tick].size == 1)
    expect Set.of(certain.map(tick => suspects[tick][0])).size >= 4
  }
}

test "a reading starts blunt, and once it's sharp, it's sharp all day" {
  voyage = Voyage(each(1..=20))
  worst_first = voyage.stores.sorted_by(stores => -stores.margin * stores.room.arm().abs())
  rooms = worst_first.map(stores => stores.room)
  expect not is_sharp(voyage, Set.of(rooms[..par(voyage) - 1]))

  inspected = Set.of(rooms[..par(voyage)])
  for tick in all_ticks {
    expect take_reading(voyage, inspected, tick).frames() == [voyage.stowaway.room_at(tick).frame]
  }
}
