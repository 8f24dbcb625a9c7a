// One puzzle: a loaded ship, its people's routines and its stowaway.
import random
import ./clock { Tick, next, ticks_per_day }
import ./routine { Routine, plan_routines }
import ./scheme { scheme }
import ./ship { Room, are_joined }
import ./stores { Stores, load_stores }
import ./stowaway { Stowaway }

pub const voyage_count = 999
pub type VoyageNumber = Int where 1 <= it <= voyage_count

const most_schemes = 1000

pub type Voyage {
  pub readonly stores: List<Stores>,
  pub readonly routines: List<Routine>,
  pub readonly stowaway: Stowaway,
}
  // Each room has its stores, and nobody is on the manifest twice.
  claim @stores.size == Room.all.size
  claim every i in 0..@stores.size { Int(@stores[i].room) == i }
  claim every later in 0..@routines.size {
    every earlier in 0..later { @routines[earlier].entry != @routines[later].entry }
  }
  // The stowaway is never seen.
  claim every tick in 0..ticks_per_day { @stowaway.goes_unseen(@routines, tick) }

// Returns none if the parts would break a rule.
pub fn Voyage.of(stores: [Stores], routines: [Routine], take stowaway: Stowaway) -> Voyage? {
  if stores.size != Room.all.size { return none }
  for i in 0..stores.size {
    if Int(stores[i].room) != i { return none }
  }

  for later in 0..routines.size {
    if routines[..later].any(earlier => earlier.entry == routines[later].entry) { return none }
  }

  for tick in 0..ticks_per_day {
    if not stowaway.goes_unseen(routines, tick) { return none }
  }

  Voyage { stores, routines, stowaway }
}

// The same number always gives the same voyage.
pub fn Voyage.new(number: VoyageNumber) -> Voyage {
  var rng = random.new(number)
  stores = load_stores(edit rng)
  for _ in 0..most_schemes {
    routines = plan_routines(edit rng)
    stowaway = scheme(routines, edit rng) else continue
    return Voyage.of(stores, routines, stowaway) else panic("the scheme breaks a rule")
  }

  panic("the stowaway found no way through the day")
}

pub fn Voyage.stores_in(self, room: Room) -> Stores {
  claim result.room == room

  @stores[Int(room)]
}

// However a person's room is looked up, there's one answer.
pub proof fn nobody_is_in_two_rooms(
  voyage: Voyage,
  i: Size,
  j: Size,
  a: Room,
  b: Room,
  tick: Tick,
) {
  require i < voyage.routines.size and j < voyage.routines.size
  require voyage.routines[i].entry == voyage.routines[j].entry
  require voyage.routines[i].is_in(a, tick) and voyage.routines[j].is_in(b, tick)
  claim a == b
}

// He changes rooms only through a door or by a ladder, and only if nobody is in either room, just
// before or just after.
pub proof fn he_moves_only_through_empty_rooms(voyage: Voyage, tick: Tick) {
  spec from = voyage.stowaway.room_at(tick)
  spec to = voyage.stowaway.room_at(next(tick))

  require from != to

  claim are_joined(from, to)
  claim every routine in voyage.routines {
    if routine.entry is :person(_) {
      not routine.is_in(from, tick)
        and not routine.is_in(from, next(tick))
        and not routine.is_in(to, tick)
        and not routine.is_in(to, next(tick))
    }
  }
}

// Whenever someone is in the same room as he is, he's shut in its locker.
pub proof fn he_is_never_met(voyage: Voyage, tick: Tick) {
  claim every routine in voyage.routines {
    if routine.entry is :person(_) and routine.is_in(voyage.stowaway.room_at(tick), tick) {
      voyage.stowaway.is_hiding(tick)
    }
  }
}
