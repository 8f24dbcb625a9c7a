// What a careful player could work out.
import ./balance { inspections_only_narrow, take_reading }
import ./clock { Tick, previous, ticks_per_day }
import ./ship { Frame, Room, frame_count, rooms_in }
import ./stowaway { within_reach }
import ./voyage { Voyage }

// Whether the reading is down to one frame. The doubt is the same all day, so one tick will do.
pub fn is_sharp(voyage: Voyage, inspected: Set<Room>) -> Bool {
  take_reading(voyage, inspected, 0).frames().size == 1
}

// One tick does do, unless he starts the day at an end of the ship, where a frame has a neighbor on
// one side only.
pub proof fn sharp_all_day(voyage: Voyage, inspected: Set<Room>, tick: Tick, frame: Frame) {
  require 1 < voyage.stowaway.room_at(0).frame < frame_count
  require is_sharp(voyage, inspected)

  claim take_reading(voyage, inspected, tick).allows(frame)
    == (frame == voyage.stowaway.room_at(tick).frame)

  spec dawn = take_reading(voyage, inspected, 0)
  spec his_frame = voyage.stowaway.room_at(0).frame
  prove dawn.frames().has(his_frame)
  prove not dawn.frames().has(his_frame - 1) and not dawn.frames().has(his_frame + 1)
  prove not dawn.allows(his_frame - 1) and not dawn.allows(his_frame + 1)
}

// Further inspections keep a reading down to one frame.
pub proof fn stays_sharp(voyage: Voyage, fewer: Set<Room>, more: Set<Room>) {
  require every room: Room {
    if fewer.has(room) { more.has(room) }
  }

  claim if is_sharp(voyage, fewer) { is_sharp(voyage, more) }

  if take_reading(voyage, fewer, 0) returns wide
      and take_reading(voyage, more, 0) returns narrow
      and wide.frames() returns earlier
      and narrow.frames() returns left {
    prove left.has(voyage.stowaway.room_at(0).frame)
    if left.size > 1 {
      prove left.has(left[0]) and left.has(left[1])
      inspections_only_narrow(voyage, fewer, more, 0, left[0])
      inspections_only_narrow(voyage, fewer, more, 0, left[1])
      prove earlier.has(left[0]) and earlier.has(left[1])
    }
  }
}

// How many inspections it takes to get a sharp reading, always taking the greatest doubt first.
pub fn par(voyage: Voyage) -> Int { inspections_left(voyage, Set()) }

// A player can't tell which of two equal doubts is the luckier, so this allows for the worse.
fn inspections_left(voyage: Voyage, inspected: Set<Room>) -> Int {
  if is_sharp(voyage, inspected) { return 0 }

  var most = 0
  for stores in voyage.stores {
    if voyage.stores.any(other => other.doubt(inspected) > stores.doubt(inspected)) { continue }

    var more = inspected
    more.add(stores.room)
    most = max(most, 1 + inspections_left(voyage, more))
  }

  most
}

// For each tick, the rooms that he could be in, going only by his frames so far and by which rooms
// were empty. It goes round the day twice, so that the morning gains from the night before.
pub fn suspects_by_tick(voyage: Voyage) -> List<List<Room>> {
  claim never_lose_him(voyage, result)

  anywhere: List<Room> = Room.all
  var by_tick = List.filled(ticks_per_day, anywhere)
  for _ in 0..2 {
    invariant never_lose_him(voyage, by_tick)

    for tick in 0..ticks_per_day {
      invariant never_lose_him(voyage, by_tick)

      proof stays_within_reach(voyage, by_tick[previous(tick)], tick)
      frame = voyage.stowaway.room_at(tick).frame
      by_tick[tick] =
        within_reach(voyage.routines, by_tick[previous(tick)], rooms_in(frame), previous(tick))
    }
  }

  by_tick
}

spec fn never_lose_him(voyage: Voyage, by_tick: [List<Room>]) -> Bool {
  by_tick.size == ticks_per_day
    and every tick in 0..ticks_per_day { by_tick[tick].has(voyage.stowaway.room_at(tick)) }
}

proof fn stays_within_reach(voyage: Voyage, suspects: [Room], tick: Tick) {
  spec room = voyage.stowaway.room_at(tick)

  require suspects.has(voyage.stowaway.room_at(previous(tick)))

  claim within_reach(voyage.routines, suspects, rooms_in(room.frame), previous(tick)).has(room)

  prove rooms_in(room.frame).has(room)
}
