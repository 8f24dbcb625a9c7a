// Small, handmade parts of a voyage, which the tests of the rules share.
import ./clock { Tick, ticks_per_day }
import ./ship { Room }
import ./stores { Stores }
import ./stowaway { Pose, Stowaway }
import ./track { Track }
import ./voyage { Voyage }

pub fn staying_in(room: Room) -> Track {
  Track.of(List.filled(ticks_per_day, room)) else panic("staying put was refused")
}

// A 70 kg stowaway who never leaves his locker.
pub fn hiding_in(room: Room) -> Stowaway {
  Stowaway {
    kilograms: 70,
    track: staying_in(room),
    poses: List.filled(ticks_per_day, Pose.hiding),
  }
}

// He hides in `home`, apart from one tick that he spends in `visited`.
pub fn visiting(home: Room, visited: Room, tick: Tick) -> Stowaway {
  var rooms = List.filled(ticks_per_day, home), poses = List.filled(ticks_per_day, Pose.hiding)
  rooms[tick] = visited
  poses[tick - 1..tick + 2].fill(:sneaking)
  track = Track.of(rooms) else panic("the rooms aren't joined")
  Stowaway { kilograms: 70, track, poses }
}

// Voyage 1's ship and people, with another stowaway, or none if he'd be seen.
pub fn carrying(stowaway: Stowaway) -> Voyage? {
  voyage = Voyage(1)
  Voyage.of(voyage.stores, voyage.routines, stowaway)
}

// A ship that carries nothing but him.
pub fn alone_in(room: Room) -> Voyage {
  stores = Room.all.map(other => Stores { room: other, booked: 0, margin: 0, actual: 0 })
  Voyage.of(stores, [], hiding_in(room)) else panic("the empty ship was refused")
}
