import ./clock { all_ticks, next, tick_at, wrap }
import ./notebook { notes }
import ./search { Opening, Search }
import ./stars { Star }
import ./voyage { voyage_count }

// The rooms, with the greatest doubt first.
fn worst_first(voyage: Voyage) -> List<Room> {
  ranked = voyage.stores.sorted_by(stores => -stores.margin * stores.room.arm().abs())
  ranked.map(stores => stores.room)
}

test "every voyage can be made, with the whole manifest aboard, and four lockers can be deduced" {
  set_time_limit(600s)
  for number in 1..=voyage_count {
    voyage = Voyage(number)
    expect voyage.routines.size == 21 and 1 <= par(voyage) <= 20

    suspects = suspects_by_tick(voyage)
    expect all_ticks.all(tick => suspects[tick].has(voyage.stowaway.room_at(tick)))
    certain = all_ticks.filter(tick => voyage.stowaway.is_hiding(tick) and suspects[tick].size == 1)
    expect Set.of(certain.map(tick => suspects[tick][0])).size >= 4

    // He makes five trips, to five lockers.
    him = voyage.stowaway
    starts = all_ticks.filter(tick => him.is_hiding(tick) and not him.is_hiding(next(tick)))
    ends = all_ticks.filter(tick => not him.is_hiding(tick) and him.is_hiding(next(tick)))
    expect ends.size == 5 and Set.of(ends.map(tick => him.room_at(tick))).size == 5

    // He starts the day away from the ship's ends, which `sharp_all_day` requires.
    expect 2 <= him.room_at(0).frame <= 9

    // He spends an hour or more in each, and starts for home between one and four.
    for i in 0..5 { expect wrap(starts[(i + 1) % 5] - ends[i]) >= 12 }
    expect tick_at(1) <= next(starts[4]) < tick_at(4)

    // Four start before midnight. With par inspections the cat will come, and as each of those
    // trips ends she marks his room alone.
    expect starts.count(tick => next(tick) < tick_at(0)) == 4
    expect is_sharp(voyage, Set.of(worst_first(voyage)[..par(voyage)]))
    for tick in ends[..4] {
      expect suspects[tick] == [him.room_at(tick)] and suspects[next(tick)] == [him.room_at(tick)]
    }
  }
}

test "a reading starts blunt, and once it's sharp, it's sharp all day" {
  voyage = Voyage(each(1..=20))
  rooms = worst_first(voyage)
  expect best_choices(voyage, par(voyage) - 1).any(fewer => not is_sharp(voyage, Set.of(fewer)))

  inspected = Set.of(rooms[..par(voyage)])
  for tick in all_ticks {
    expect take_reading(voyage, inspected, tick).frames() == [voyage.stowaway.room_at(tick).frame]
  }
}

// Every set of `count` rooms that leaves out no room with more doubt than one that's in it.
fn best_choices(voyage: Voyage, count: Int) -> List<List<Room>> {
  doubts = voyage.stores.map(stores => stores.margin * stores.room.arm().abs())
  least = doubts.sorted().reversed()[count - 1]
  var choices: List<List<Room>> = [Room.all.filter(room => doubts[Int(room)] > least)]
  for tied in Room.all.filter(room => doubts[Int(room)] == least) {
    choices += choices.map(rooms => rooms + [tied])
  }

  choices.filter(rooms => rooms.size == count)
}

fn is_always_enough(voyage: Voyage, count: Int) -> Bool {
  best_choices(voyage, count)
    .all(rooms => take_reading(voyage, Set.of(rooms), 0).frames().size == 1)
}

test "par inspections leave one frame however ties are broken, and one fewer may not" {
  set_time_limit(600s)
  var too_low = List<Int>(), too_high = List<Int>()
  for number in 1..=voyage_count {
    voyage = Voyage(number)
    if not is_always_enough(voyage, par(voyage)) { too_low.push(number) }
    if is_always_enough(voyage, par(voyage) - 1) { too_high.push(number) }
  }

  expect (too_low, too_high) == ([], [])
}

test "on every voyage, a player who rings only what has been worked out wins all four stars" {
  set_time_limit(600s)
  for number in 1..=voyage_count {
    voyage = Voyage(number)
    (allowed, suspects) = (par(voyage), suspects_by_tick(voyage))
    var search = Search()
    for room in worst_first(voyage)[..allowed] { search.inspect(room) }

    // That gives his frame all day, which with the lamps is all that the suspects come from.
    expect is_sharp(voyage, search.inspected)
    starts = notes(voyage, search)[1..].map(note => note.rest.first)
    for start in starts {
      expect suspects[start].size == 1
      search.mark(voyage, start, suspects[start][0], :ring)
    }

    search.open_locker(voyage, Opening { room: suspects[starts[0]][0], tick: starts[0] })
    expect Star.all.all(star => star.is_earned(voyage, search, allowed))
  }
}
