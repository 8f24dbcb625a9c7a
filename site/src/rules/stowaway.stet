// The stowaway, and the rule that keeps him from being seen.
import ./clock { Tick, next, ticks_per_day }
import ./routine { Routine, is_empty }
import ./ship { Room, are_joined }
import ./track { Track }

pub type BodyWeight = Int where 55 <= it <= 85

// Every room has a locker. He's either shut in it, or out in the room.
pub type Pose = hiding | sneaking | on_errand

pub data Stowaway { kilograms: BodyWeight, track: Track, poses: List<Pose> }
  where poses.size == ticks_per_day

pub fn Stowaway.room_at(self, tick: Tick) -> Room { @track.room_at(tick) }

pub fn Stowaway.is_hiding(self, tick: Tick) -> Bool { @poses[tick] == :hiding }

// Both rooms have to be empty both before and after the step. Otherwise he could swap places with
// someone, and meet them in the doorway.
pub fn can_sneak(routines: [Routine], from: Room, to: Room, tick: Tick) -> Bool {
  are_joined(from, to)
    and is_empty(routines, from, tick)
    and is_empty(routines, to, tick)
    and is_empty(routines, from, next(tick))
    and is_empty(routines, to, next(tick))
}

// Whether nobody could see him at this tick, or on his way to the next.
pub fn Stowaway.goes_unseen(self, routines: [Routine], tick: Tick) -> Bool {
  (here, there) = (@room_at(tick), @room_at(next(tick)))
  if @is_hiding(tick) { return here == there }
  if here == there { return is_empty(routines, here, tick) }
  not @is_hiding(next(tick)) and can_sneak(routines, here, there, tick)
}

// The rooms of `candidates` that he could be in at the next tick, if he's in one of `suspects` now.
pub fn within_reach(
  routines: [Routine],
  suspects: [Room],
  candidates: [Room],
  tick: Tick,
) -> List<Room> {
  candidates.filter(to => suspects.any(from => from == to or can_sneak(routines, from, to, tick)))
}
