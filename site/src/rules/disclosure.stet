// What the player may be told of a voyage's secrets, which are his deck and the true weights of the
// stores. With the balance and the cat's marks, this is all that the page is given.
import ./balance { known_loads, take_reading }
import ./clock { Tick, all_ticks, ticks_per_day }
import ./manifest { Kilograms }
import ./notebook { notes }
import ./search { Search }
import ./ship { Room }
import ./smoke { has_smoke }
import ./spells { has_red_mark_after, red_marks_of }
import ./voyage { Voyage }

pub data KnownStores { booked: Kilograms, margin: Kilograms, actual: Kilograms? }

pub fn known_stores(voyage: Voyage, search: Search, room: Room) -> KnownStores {
  spec truth = voyage.stores[Int(room)]
  claim result.booked == truth.booked and result.margin == truth.margin
  claim if search.inspected.has(room) {
    result.actual == truth.actual
  } else {
    result.actual is none
  }

  stores = voyage.stores_in(room)
  actual = if search.inspected.has(room) { some(stores.actual) } else { none }
  KnownStores { booked: stores.booked, margin: stores.margin, actual }
}

// A locker that he uses at another hour has crumbs in it, and it takes a key to see them.
pub fn has_found_crumbs(voyage: Voyage, search: Search, room: Room) -> Bool {
  claim if result {
    any miss in search.misses { miss.room == room }
  }

  search.misses.any(miss => miss.room == room)
    and all_ticks.any(
      tick => voyage.stowaway.is_hiding(tick) and voyage.stowaway.room_at(tick) == room
    )
}

// The whole voyage, once he has been caught or the keys have run out.
pub fn revealed(voyage: Voyage, search: Search) -> Voyage? {
  claim (result is none) == (search.capture is none and search.misses.size < 3)
  claim if result is some(shown) { identical(shown, voyage) }

  if search.is_over() { voyage } else { none }
}

// Moving him to other decks changes no figure, no weight on the diagram and no mark on the clock.
pub proof fn figures_hide_his_deck(one: Voyage, other: Voyage, inspected: Set<Room>, tick: Tick) {
  require identical(one.stores, other.stores) and identical(one.routines, other.routines)
  require one.stowaway.kilograms == other.stowaway.kilograms
  require every any_tick in 0..ticks_per_day {
    one.stowaway.room_at(any_tick).frame == other.stowaway.room_at(any_tick).frame
  }

  claim take_reading(one, inspected, tick) == take_reading(other, inspected, tick)
  claim known_loads(one, inspected, tick) == known_loads(other, inspected, tick)
  claim has_red_mark_after(one, tick) == has_red_mark_after(other, tick)
}

// Nor, while the search is on, does it change the smoke, the notebook or the spell that a mark goes
// in, which is all that `Search.mark` takes from a voyage. So chalk is never a free key.
pub proof fn chalk_hides_his_deck(
  one: Voyage,
  other: Voyage,
  search: Search,
  tick: Tick,
  room: Room,
) {
  require identical(one.routines, other.routines) and not search.is_over()
  require every any_tick in 0..ticks_per_day {
    one.stowaway.room_at(any_tick).frame == other.stowaway.room_at(any_tick).frame
  }

  claim red_marks_of(one) == red_marks_of(other)
  claim has_smoke(one.routines, room, tick) == has_smoke(other.routines, room, tick)
  claim notes(one, search) == notes(other, search)
}
