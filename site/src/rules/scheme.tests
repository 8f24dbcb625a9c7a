// Knowing the earlier voyages mustn't tell a player where he is.
import ./clock { all_ticks, time_text }
import ./voyage { Voyage, voyage_count }

const most_lucky_voyages = 200

test "no room at any one time of day holds him on more than 200 voyages" {
  set_time_limit(600s)
  var counts = List.filled(Room.all.size, List.filled(ticks_per_day, 0))
  for number in 1..=voyage_count {
    stowaway = Voyage(number).stowaway
    for tick in all_ticks { counts[Int(stowaway.room_at(tick))][tick] += 1 }
  }

  var habits = List<Text>()
  for i, room in Room.all {
    worst = all_ticks.max_by(tick => counts[i][tick]) else panic("the day has no ticks")
    count = counts[i][worst]
    if count > most_lucky_voyages { habits.push("{room.label} at {time_text(worst)}: {count}") }
  }

  expect habits == []
}
