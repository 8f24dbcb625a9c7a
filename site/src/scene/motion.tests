import ../rules/clock { ticks_per_day }
import ../rules/voyage { Voyage }
import ./layout { deck_height }

// The tallest hat and the widest brim come to these.
const figure_height = 58.0
const figure_reach = 12.0

test "a figure stays in its track's room, and never jumps between ticks" {
  voyage = Voyage(1)
  spot = each(30.0, 141.0)
  for track in voyage.routines.map(routine => routine.track) + [voyage.stowaway.track] {
    for tick in 0..ticks_per_day {
      corner = on_floor(track.room_at(tick))
      for phase in [0.0, 0.2, 0.5, 0.8, 1.0] {
        at = stance(track, tick, phase, spot).at
        expect -0.01 < at.x - corner.x < room_width + 0.01
        expect -0.01 < corner.y - at.y + figure_height / 2.0 < deck_height + 0.01
      }

      expect length(stance(track, tick, 1.0, spot).at, stance(track, next(tick), 0.0, spot).at)
        < 0.01
    }
  }
}

// A day that goes through these three rooms, and is in the middle one at tick 1.
fn passing(before: Room, here: Room, after: Room) -> Track {
  var rooms = List.filled(ticks_per_day, before)
  (rooms[1], rooms[2], rooms[3]) = (here, after, here)
  Track.of(rooms) else panic("the rooms aren't joined")
}

test "by any way in and out, a figure's middle is in its room, and all of it is when it's stopped" {
  (here, spot) = (each(Room.all), each(16.0, 80.0, 141.0))
  corner = on_floor(here)
  ways = [here] + here.exits()
  for before in ways {
    for after in ways {
      track = passing(before, here, after)
      for twentieths in 0..=20 {
        at = stance(track, 1, F64(twentieths) / 20.0, spot).at
        expect -0.01 < at.x - corner.x < room_width + 0.01
        expect -0.01 < corner.y - at.y + figure_height / 2.0 < deck_height + 0.01
      }

      stopped = stance(track, 1, 0.5, spot).at
      expect figure_reach <= stopped.x - corner.x <= room_width - figure_reach
      expect 0.0 <= corner.y - stopped.y <= deck_height - figure_height
    }
  }
}
