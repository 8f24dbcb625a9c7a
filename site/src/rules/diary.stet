// The stowaway's day, cut into chapters for the replay.
import ./clock { Tick, all_ticks, ticks_per_day }
import ./manifest { Person }
import ./ship { Room }
import ./stowaway { Pose }
import ./voyage { Voyage }

// A stretch of ticks that he spends in one pose. `room` is where he is at the end of it.
pub data Chapter { first: Tick, last: Tick, pose: Pose, room: Room }

pub fn Chapter.includes(self, tick: Tick) -> Bool { @first <= tick <= @last }

pub fn chapters(voyage: Voyage) -> List<Chapter> {
  var found = List<Chapter>(), first = 0
  poses = voyage.stowaway.poses
  for tick in all_ticks {
    if tick == ticks_per_day - 1 or poses[tick + 1] != poses[tick] {
      found.push(Chapter {
        first,
        last: tick,
        pose: poses[tick],
        room: voyage.stowaway.room_at(tick),
      })

      first = tick + 1
    }
  }

  found
}

// Whoever spends longest in his room during a chapter, if anyone comes in at all.
pub fn closest_call(voyage: Voyage, chapter: Chapter) -> Person? {
  var closest: Person? = none, longest = 0
  for routine in voyage.routines {
    :person(person) = routine.entry else continue
    stay =
      all_ticks[chapter.first..chapter.last + 1].count(tick => routine.is_in(chapter.room, tick))
    if stay > longest { (closest, longest) = (person, stay) }
  }

  closest
}

test "the chapters cover the day once, and each has one pose" {
  voyage = Voyage(each(1..=5))
  day = chapters(voyage)
  expect day.size == 21
  for tick in all_ticks {
    expect day.filter(chapter => chapter.includes(tick)).map(chapter => chapter.pose)
      == [voyage.stowaway.poses[tick]]
  }
}
