import ./clock { all_ticks, tick_at, time_text }
import ./voyage { voyage_count }

fn hours_of_rests(number: Int) -> List<Text> {
  rests = rests_between(red_marks_of(Voyage(number)))
  rests.map(rest => "{time_text(rest.first)} {time_text(rest.last)}")
}

test "the rests of voyages 77 and 1 begin with the one through six in the morning" {
  expect hours_of_rests(77)
    == ["03:15 10:40", "11:10 13:50", "14:50 16:00", "16:45 23:55", "00:55 02:05"]
  expect hours_of_rests(1)
    == ["04:00 08:35", "09:10 14:45", "15:15 17:45", "18:35 20:05", "20:55 03:10"]
}

test "an hour is a rest, and five minutes less isn't, even through six in the morning" {
  first = each(tick_at(12), tick_at(5, minute: 5), tick_at(5, minute: 30), tick_at(6))
  expect Spell { first, last: (first + 11) % 288 }.is_rest()
  expect not Spell { first, last: (first + 10) % 288 }.is_rest()
}

test "a spell is what winding the clock to the nearest red marks finds" (
  red_marks: List<Tick>,
  tick: Tick,
) {
  if red_marks.is_empty() {
    expect spell_at(red_marks, tick) == Spell { first: 0, last: 287 }
    return
  }

  var first = tick, last = tick
  while not red_marks.has(previous(first)) { first = previous(first) }
  while not red_marks.has(last) { last = next(last) }
  expect spell_at(red_marks, tick) == Spell { first, last }
}

test "every voyage has five rests, each in one room, and just the first runs through six" {
  set_time_limit(600s)
  for number in 1..=voyage_count {
    voyage = Voyage(number)
    rests = rests_between(red_marks_of(voyage))
    expect rests.map(rest => rest.includes(0)) == [true, false, false, false, false]
    expect rests[0].includes(287)
    for rest in rests {
      rooms =
        all_ticks.filter(tick => rest.includes(tick)).map(tick => voyage.stowaway.room_at(tick))
      expect Set.of(rooms).size == 1
    }
  }
}
