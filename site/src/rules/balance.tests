import ./clock { tick_at, ticks_per_day }
import ./manifest { Entry }
import ./samples { hiding_in, staying_in }
import ./voyage { voyage_count }

// A ship that's bare but for two lots of stores, the 88 kg cook and a 70 kg stowaway.
fn bare_ship() -> Voyage {
  stores = Room.all.map(room => match room {
    :mooring_room => Stores { room, booked: 100, margin: 20, actual: 110 }
    :laundry => Stores { room, booked: 200, margin: 10, actual: 196 }
    else => Stores { room, booked: 0, margin: 0, actual: 0 }
  })

  cook = Routine { entry: Entry.person(:cook), track: staying_in(:galley) }
  Voyage.of(stores, [cook], hiding_in(:blue_cabin)) else panic("the bare ship was refused")
}

// 110 × 45 − 196 × 35 − 88 × 15 + 70 × 15
expect balance(bare_ship(), 0) == -2180

test "each inspection narrows the reading, as worked out by hand" {
  voyage = bare_ship()

  // The books say 100 × 45 − 200 × 35 − 88 × 15, give or take 20 × 45 + 10 × 35.
  before = take_reading(voyage, Set(), 0)
  expect (before.accounted_for, before.leftover(), before.doubt) == (-3820, 1640, 1250)
  expect before.frames() == [7, 8, 9]

  after_one = take_reading(voyage, Set.of([Room.mooring_room]), 0)
  expect (after_one.leftover(), after_one.doubt) == (1190, 350)
  expect after_one.frames() == [7]

  after_both = take_reading(voyage, Set.of([Room.mooring_room, :laundry]), 0)
  expect (after_both.leftover(), after_both.doubt) == (1050, 0)
}

test "an inspection never brings back a frame that was ruled out" (
  rooms: List<Room>,
  extra: Room,
  tick: Tick,
) {
  voyage = bare_ship()
  before = take_reading(voyage, Set.of(rooms), tick)
  after = take_reading(voyage, Set.of(rooms + [extra]), tick)
  expect after.frames().all(frame => before.allows(frame))
}

expect tilt(0) == 0 and tilt(1) == 1 and tilt(-1) == -1 and tilt(14000) == 100

test "the ship is only ever slightly off level" {
  set_time_limit(600s)
  for number in 1..=voyage_count {
    voyage = Voyage(number)
    for tick in 0..ticks_per_day { expect tilt(balance(voyage, tick)).abs() < 200 }
  }
}
