// The ship's balance, and how much of it the player can account for. A moment is a weight times its
// distance from the center, in kilogram-meters, and a positive one pulls the nose down.
import ./clock { Tick }
import ./routine { Routine }
import ./ship { Frame, Room, arm_of, frame_count }
import ./stores { Stores }
import ./stowaway { BodyWeight }
import ./voyage { Voyage }

// The weight in one compartment.
pub data Load { room: Room, kilograms: Int }

pub fn Load.moment(self) -> Int { @kilograms * @room.arm() }

spec fn total_moment(loads: [Load]) -> Int { loads.sum(load => load.kilograms * load.room.arm()) }

spec fn manifest_moment(routines: [Routine], tick: Tick) -> Int {
  routines.sum(routine => routine.entry.kilograms() * routine.track.room_at(tick).arm())
}

spec fn manifest_weight(routines: [Routine], room: Room, tick: Tick) -> Int {
  routines.sum(routine => if routine.track.room_at(tick) == room {
    routine.entry.kilograms()
  } else {
    0
  })
}

spec fn hidden_error(loaded: [Stores], inspected: Set<Room>) -> Int {
  loaded.sum(stores => if inspected.has(stores.room) {
    0
  } else {
    (stores.actual - stores.booked) * stores.room.arm()
  })
}

// The true balance: everything that's aboard, each thing once, times its distance from the center.
pub fn balance(voyage: Voyage, tick: Tick) -> Int {
  claim result
    == voyage.stores.sum(stores => stores.actual * stores.room.arm())
      + manifest_moment(voyage.routines, tick)
      + voyage.stowaway.kilograms * voyage.stowaway.room_at(tick).arm()

  var total = voyage.stowaway.kilograms * voyage.stowaway.room_at(tick).arm()
  for stores in voyage.stores { total += stores.actual * stores.room.arm() }
  for routine in voyage.routines {
    total += routine.entry.kilograms() * routine.track.room_at(tick).arm()
  }

  total
}

const moment_per_hundredth_of_a_degree = 140

// The ship's tilt, in hundredths of a degree. It's rounded away from level.
pub fn tilt(balance: Int) -> Int {
  claim (result == 0) == (balance == 0)
  claim (result > 0) == (balance > 0)
  claim (result.abs() - 1) * 140 < balance.abs() <= result.abs() * 140

  if balance > 0 {
    balance.ceil_div(moment_per_hundredth_of_a_degree)
  } else {
    balance.floor_div(moment_per_hundredth_of_a_degree)
  }
}

// What the player knows of each compartment's weight, in the order of `Room.all`. It's the stores,
// as inspected or else as booked, and whatever the manifest has in there at this tick.
pub fn known_loads(voyage: Voyage, inspected: Set<Room>, tick: Tick) -> List<Load> {
  claim result.size == voyage.stores.size
  claim every i in 0..result.size {
    result[i].room == voyage.stores[i].room
      and result[i].kilograms
        == voyage.stores[i].known_weight(inspected)
          + manifest_weight(voyage.routines, voyage.stores[i].room, tick)
  }

  // Adding up room by room counts each person once, since nobody is in two rooms.
  claim total_moment(result)
    == voyage.stores.sum(stores => stores.known_weight(inspected) * stores.room.arm())
      + manifest_moment(voyage.routines, tick)

  var loads = voyage.stores.map(stores => Load {
    room: stores.room,
    kilograms: stores.known_weight(inspected),
  })

  for routine in voyage.routines {
    loads[Int(routine.track.room_at(tick))].kilograms += routine.entry.kilograms()
  }

  loads
}

// What the tilt tells the player at one tick.
pub data Reading { balance: Int, accounted_for: Int, doubt: Int, stowaway_weight: BodyWeight }

pub fn Reading.leftover(self) -> Int {
  claim @accounted_for + result == @balance

  @balance - @accounted_for
}

// Whether a stowaway in this frame could explain the leftover, given the doubt.
pub fn Reading.allows(self, frame: Frame) -> Bool {
  claim result
    == (-@doubt <= @balance - @accounted_for - @stowaway_weight * arm_of(frame) <= @doubt)

  (@leftover() - @stowaway_weight * arm_of(frame)).abs() <= @doubt
}

pub fn Reading.frames(self) -> List<Frame> {
  claim every frame in 1..=frame_count { result.has(frame) == @allows(frame) }

  // They're in order and have no gaps, so the page can give just the first and the last.
  claim every i in 1..result.size { result[i] == result[i - 1] + 1 }

  var frames = List<Frame>()
  for frame in 1..frame_count + 1 {
    if @allows(frame) { frames.push(frame) }
  }

  frames
}

pub fn take_reading(voyage: Voyage, inspected: Set<Room>, tick: Tick) -> Reading {
  spec his_frame = voyage.stowaway.room_at(tick).frame
  claim result.balance == balance(voyage, tick)
  claim result.doubt == voyage.stores.sum(stores => stores.doubt(inspected))
  claim result.stowaway_weight == voyage.stowaway.kilograms

  // What it accounts for is the sum of the weights on the diagram.
  claim result.accounted_for == total_moment(known_loads(voyage, inspected, tick))

  // So what's left over is him, and the books' errors in the rooms that haven't been inspected.
  claim result.leftover()
    == voyage.stowaway.kilograms * arm_of(his_frame) + hidden_error(voyage.stores, inspected)

  // The reading never points away from him.
  claim result.allows(his_frame)

  // Once every compartment has been inspected, it points only at him.
  claim if every stores in voyage.stores { inspected.has(stores.room) } {
    every frame in 1..=frame_count { result.allows(frame) == (frame == his_frame) }
  }

  proof errors_stay_within_doubt(voyage.stores, inspected)
  Reading {
    balance: balance(voyage, tick),
    accounted_for: known_loads(voyage, inspected, tick).sum(load => load.moment()),
    doubt: voyage.stores.sum(stores => stores.doubt(inspected)),
    stowaway_weight: voyage.stowaway.kilograms,
  }
}

// Further inspections never bring back a frame that was ruled out.
pub proof fn inspections_only_narrow(
  voyage: Voyage,
  fewer: Set<Room>,
  more: Set<Room>,
  tick: Tick,
  frame: Frame,
) {
  require every room: Room {
    if fewer.has(room) { more.has(room) }
  }

  require take_reading(voyage, more, tick).allows(frame)

  claim take_reading(voyage, fewer, tick).allows(frame)

  doubt_falls_by_what_is_found(voyage.stores, fewer, more)
}

proof fn doubt_falls_by_what_is_found(loaded: [Stores], fewer: Set<Room>, more: Set<Room>) {
  spec found = hidden_error(loaded, fewer) - hidden_error(loaded, more)
  spec fall = loaded.sum(stores => stores.doubt(fewer)) - loaded.sum(stores => stores.doubt(more))

  require every room: Room {
    if fewer.has(room) { more.has(room) }
  }

  claim -fall <= found <= fall

  if loaded.size > 0 {
    doubt_falls_by_what_is_found(loaded[..loaded.size - 1], fewer, more)
  }
}

proof fn errors_stay_within_doubt(loaded: [Stores], inspected: Set<Room>) {
  spec actual = loaded.sum(stores => stores.actual * stores.room.arm())
  spec known = loaded.sum(stores => stores.known_weight(inspected) * stores.room.arm())
  spec doubt = loaded.sum(stores => stores.doubt(inspected))
  claim actual - known == hidden_error(loaded, inspected)
  claim -doubt <= actual - known <= doubt
  claim if every stores in loaded { inspected.has(stores.room) } { doubt == 0 }

  if loaded.size > 0 {
    errors_stay_within_doubt(loaded[..loaded.size - 1], inspected)
  }
}
