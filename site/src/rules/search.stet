// One player's search of the ship, and what each thing that they do changes in it.
import json { Json }
import ./chalk { Chalk, Sign }
import ./clock { Tick }
import ./deduction { is_sharp }
import ./ship { Room }
import ./spells { Spell, red_marks_of, spell_at }
import ./voyage { Voyage }

pub const key_count = 3

pub data Opening { room: Room, tick: Tick }

pub type Search {
  pub readonly inspected: Set<Room> = Set(),
  pub readonly misses: List<Opening> = [],
  pub readonly capture: Opening? = none,
  pub readonly has_asked_cat: Bool = false,
  pub readonly chalk: Chalk = Chalk(),
}
  // Each opening uses a key, and there are only so many.
  claim @misses.size + (if @capture is none { 0 } else { 1 }) <= key_count
  // Nobody pays twice for the same look.
  // allow(slow-guard): the claim above has already limited the misses to three.
  claim every later in 0..@misses.size {
    every earlier in 0..later { @misses[earlier] != @misses[later] }
  }

// This is what the browser keeps, so a search must hold nothing that the player doesn't know. Saved
// searches and links already have the cat under this older name.
pub Search is Json {
  is_saved = true
  has_asked_cat as "has_had_help"
}

pub Opening is Json

pub fn Search.new() -> Search {
  claim result.inspected.size == 0 and result.misses.is_empty()
  claim result.capture is none and not result.has_asked_cat
  claim every spell: Spell {
    every room: Room { result.chalk.sign_in(spell, room) is none }
  }

  Search {}
}

pub fn Search.keys_left(self) -> Int {
  claim result + @misses.size == 3

  key_count - @misses.size
}

// The claims below lean on this, so it has one of its own.
pub fn Search.is_over(self) -> Bool {
  claim result == (@capture is not none or @misses.size == 3)

  @capture is not none or @keys_left() == 0
}

// The opening that ended the search, or none while it's still on.
pub fn Search.ending(self) -> Opening? {
  claim (result is not none) == @is_over()

  if @keys_left() == 0 { @misses.last() } else { @capture }
}

// Whether the rules could have led to this search on this voyage.
pub fn Search.is_possible(self, voyage: Voyage) -> Bool {
  if @capture is some(capture) and voyage.stowaway.room_at(capture.tick) != capture.room {
    return false
  }

  @misses.all(miss => voyage.stowaway.room_at(miss.tick) != miss.room)
    and (not @has_asked_cat or is_sharp(voyage, @inspected))
    and @chalk.fits(red_marks_of(voyage))
}

pub proof fn a_new_search_is_possible(voyage: Voyage) { claim Search().is_possible(voyage) }

pub fn Search.inspect(edit self, room: Room) {
  claim if old @is_over() { identical(self, old self) }

  // It adds this room and no other, and forgets none.
  claim if not old @is_over() {
    every other: Room {
      @inspected.has(other) == (other == room or (old @inspected).has(other))
    }
  }

  // The keys, the capture and the cat stay as they were.
  claim identical(self, Search { ..old self, inspected: @inspected })

  if not @is_over() { @inspected.add(room) }
}

// The cat only comes once the reading is down to one frame.
pub fn Search.ask_cat(edit self, voyage: Voyage) {
  spec is_allowed = not old @is_over() and is_sharp(voyage, old @inspected)
  claim if is_allowed { @has_asked_cat } else { identical(self, old self) }
  claim identical(self, Search { ..old self, has_asked_cat: @has_asked_cat })

  if not @is_over() and is_sharp(voyage, @inspected) { @has_asked_cat = true }
}

// If he happens to be out in that room, he dives for the locker, so that catches him too.
pub fn Search.open_locker(edit self, voyage: Voyage, opening: Opening) {
  spec is_allowed = not old @is_over() and not (old @misses).has(opening)
  spec is_right = voyage.stowaway.room_at(opening.tick) == opening.room
  claim if not is_allowed { identical(self, old self) }
  claim if is_allowed and is_right { @capture == some(opening) and @misses == old @misses }
  claim if is_allowed and not is_right { @capture is none and @misses == old @misses + [opening] }

  // The inspections and the cat stay as they were.
  claim identical(self, Search { ..old self, misses: @misses, capture: @capture })

  // Looking twice at the same moment, as by a double click, costs nothing.
  if @is_over() or @misses.has(opening) { return }
  if voyage.stowaway.room_at(opening.tick) == opening.room {
    @capture = opening
  } else {
    @misses.push(opening)
  }
}

// Leaves the room with this sign, or with none, for the spell that the tick is in.
pub fn Search.mark(edit self, voyage: Voyage, tick: Tick, room: Room, sign: Sign?) {
  spec spell = spell_at(red_marks_of(voyage), tick)
  claim if old @is_over() { identical(self, old self) }
  claim if not old @is_over() { @chalk.follows(old @chalk, spell, room, sign) }

  // It's free: the keys, the inspections and the cat stay as they were.
  claim identical(self, Search { ..old self, chalk: @chalk })
  claim if old @chalk.fits(red_marks_of(voyage)) { @chalk.fits(red_marks_of(voyage)) }

  if not @is_over() { @chalk.put(spell_at(red_marks_of(voyage), tick), room, sign) }
}

pub fn Search.with_chalk(self, take chalk: Chalk) -> Search {
  claim identical(result, Search { ..self, chalk })

  Search { ..self, chalk }
}

// Whether `later` could take this search's place, and undo nothing but chalk. Counting the keys
// wouldn't do, since two searches could each spend one on a different locker.
pub fn Search.leads_to(self, later: Search) -> Bool {
  claim result == if @is_over() { later == self } else { later.has_the_moves_of(self) }

  if @is_over() { return later == self }

  @inspected.all(room => later.inspected.has(room))
    and @misses.all(miss => later.misses.has(miss))
    and (later.has_asked_cat or not @has_asked_cat)
}

pub spec fn Search.has_the_moves_of(self, earlier: Search) -> Bool {
  (every room: Room {
    if earlier.inspected.has(room) { @inspected.has(room) }
  })
    and (every miss in earlier.misses { @misses.has(miss) })
    and (if earlier.has_asked_cat { @has_asked_cat })
}
