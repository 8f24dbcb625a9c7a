// Where one person or thing is, all through the day.
import ./clock { Tick, next, ticks_per_day }
import ./ship { Room, are_joined }

// A track holds one room for each tick, so it can't put its owner in two. From each tick to the
// next it stays put or goes through a door or up or down a ladder, and so does the step from the
// end of one day to the start of the next.
pub type Track { rooms: List<Room> }
  claim @rooms.size == ticks_per_day
  claim every tick in 0..ticks_per_day { is_one_step(@rooms[tick], @rooms[next(tick)]) }

fn is_one_step(from: Room, to: Room) -> Bool { from == to or are_joined(from, to) }

// Returns none unless the rooms make a whole day that someone could walk.
pub fn Track.of(take rooms: List<Room>) -> Track? {
  if rooms.size != ticks_per_day { return none }
  for tick in 0..ticks_per_day {
    if not is_one_step(rooms[tick], rooms[next(tick)]) { return none }
  }

  Track { rooms }
}

pub fn Track.room_at(self, tick: Tick) -> Room { @rooms[tick] }

pub proof fn nobody_walks_through_walls(track: Track, tick: Tick) {
  claim track.room_at(tick) == track.room_at(next(tick))
    or are_joined(track.room_at(tick), track.room_at(next(tick)))
}
