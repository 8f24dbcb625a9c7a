fn day_in(room: Room) -> List<Room> { List.filled(ticks_per_day, room) }

test "a track may stay put, or go next door and come back" {
  var rooms = day_in(:galley)
  rooms[10] = :pantry
  track = Track.of(rooms) else panic("the walk was refused")
  expect [9, 10, 11].map(tick => track.room_at(tick)) == [Room.galley, :pantry, :galley]
}

test "a track can't go through a bulkhead or a floor" {
  var rooms = day_in(:cargo_hold)
  rooms[10] = :mail_room
  expect Track.of(rooms) is none
  rooms[10] = :dining_saloon
  expect Track.of(rooms) is none
}

test "a track can't jump back to its start at six in the morning" {
  var rooms = day_in(:galley)
  rooms[286] = :dining_saloon
  rooms[287] = :palm_court
  expect Track.of(rooms) is none
}

expect Track.of([:galley]) is none
