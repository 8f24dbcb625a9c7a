import ./blueprint { has_way_between }

expect Room.rudder_room.arm() == -45 and Room.mooring_room.arm() == 45
expect Room.galley.arm() == -15 and Room.palm_court.arm() == 5

test "two rooms are joined just where the blueprint has a door or a ladder" {
  for from in Room.all {
    ways = Room.all.filter(to => has_way_between(from, to))
    expect Room.all.filter(to => are_joined(from, to)) == ways and from.exits() == ways
  }
}

test "doors join neighbors, but a bulkhead has none" {
  expect are_joined(:galley, :dining_saloon)
  expect not are_joined(:second_class, :rose_cabin)
  expect not are_joined(:cargo_hold, :mail_room)
}

test "decks are joined only where there's a ladder" {
  expect Room.washroom.exits() == [Room.aft_catwalk, :crew_bunks, :second_class, :pantry]
  expect Room.gallery.exits() == [Room.rose_cabin, :blue_cabin, :palm_court]
  expect Room.galley.exits() == [Room.pantry, :dining_saloon]
  expect Room.palm_court.has_ladder() and not Room.mail_room.has_ladder()
}

test "the way round the gondola's bulkhead is over the saloon deck" {
  expect distance(:cargo_hold, :mail_room) == 11
}

test "every room can be reached from every other" {
  for from in Room.all {
    for goal in Room.all {
      var room = from
      for _ in 0..distance(from, goal) {
        expect are_joined(room, room.toward(goal))
        room = room.toward(goal)
      }

      expect room == goal and room.toward(goal) == goal
    }
  }
}
