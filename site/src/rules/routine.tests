import random
import ./clock { all_ticks, next, tick_at }
import ./voyage { Voyage, voyage_count }

fn routines_for(seed: Int) -> List<Routine> {
  var rng = random.new(seed)
  plan_routines(edit rng)
}

// Everyone and everything that's in a room.
fn occupants(routines: [Routine], room: Room, tick: Tick) -> List<Entry> {
  routines.filter(routine => routine.is_in(room, tick)).map(routine => routine.entry)
}

fn routine_of(routines: [Routine], entry: Entry) -> Routine {
  routines.first_where(routine => routine.entry == entry) else panic("it isn't on the manifest")
}

test "everyone is in exactly one room at every tick" {
  seed = each(1, 2)
  routines = routines_for(seed)
  for tick in 0..ticks_per_day {
    aboard = Room.all.flat_map(room => occupants(routines, room, tick))
    expect aboard.size == 21 and Set.of(aboard).size == 21
  }
}

test "everyone gets to each of their appointments" {
  set_time_limit(600s)
  for number in 1..=voyage_count {
    for routine in Voyage(number).routines {
      activities = all_ticks.map(tick => routine.activity_at(tick))
      for appointment in routine.appointments { expect activities.has(appointment.activity) }
    }
  }
}

test "the rigger does all of his chores, in an order that depends on the voyage" {
  var orders = Set<List<Room>>()
  for seed in 0..10 {
    rooms = routine_of(routines_for(seed), :person(:rigger)).appointments.map(job => job.room)
    expect rooms[..5].sorted_by(room => room.frame)
      == [Room.rudder_room, :sail_loft, :valve_catwalk, :fore_catwalk, :mooring_room]
    expect rooms[5..] == [Room.washroom, :crew_bunks]
    orders.add(rooms)
  }

  expect orders.size > 5
}

test "the passengers dine together, and sleep in their cabins" {
  seed = each(0..10)
  routines = routines_for(seed)

  // That's eight passengers, the steward, his trolley and the salesman's hats.
  expect occupants(routines, :dining_saloon, tick_at(13, minute: 30)).size == 11
  expect occupants(routines, :rose_cabin, tick_at(3)) == [Entry.person(:countess), :person(:child)]
  expect routine_of(routines, :person(:child)).activity_at(tick_at(3)) is some(:asleep)
}

test "cargo moves only with its handler" {
  seed = each(0..10)
  routines = routines_for(seed)
  for cargo in Cargo.all {
    track = routine_of(routines, :cargo(cargo)).track
    handler = routine_of(routines, :person(cargo.handler))
    moves = all_ticks.filter(tick => track.room_at(tick) != track.room_at(next(tick)))
    expect moves.size > 0
    for tick in moves {
      expect handler.is_in(track.room_at(tick), tick)
      expect handler.is_in(track.room_at(next(tick)), next(tick))
    }
  }
}

test "a room that holds only cargo is empty" {
  routines = routines_for(1)
  expect occupants(routines, :cargo_hold, tick_at(4)) == [Entry.cargo(:trunk)]
  expect is_empty(routines, :cargo_hold, tick_at(4))
  expect not is_empty(routines, :rose_cabin, tick_at(4))
}
