// The red marks on the clock, and the spells that they cut the day into. A spell is worked out from
// the marks alone, so it says nothing that the clock doesn't.
import ./clock { Tick, next, previous, ticks_per_day, ticks_per_hour }
import ./voyage { Voyage }

// Whether the leftover changes after this tick, which it does only when he changes frames.
pub fn shifts_after(voyage: Voyage, tick: Tick) -> Bool {
  voyage.stowaway.room_at(tick).frame != voyage.stowaway.room_at(next(tick)).frame
}

// The ticks that have a red mark after them, in order.
pub fn shifts_of(voyage: Voyage) -> List<Tick> {
  claim result == range_list(0, ticks_per_day).filter(tick => shifts_after(voyage, tick))
  claim every tick: Tick {
    result.has(tick)
      == (voyage.stowaway.room_at(tick).frame != voyage.stowaway.room_at(next(tick)).frame)
  }

  var shifts = List<Tick>()
  for tick in 0..ticks_per_day {
    invariant shifts == range_list(0, tick).filter(other => shifts_after(voyage, other))
    invariant every other: Tick {
      shifts.has(other) == (other < tick and shifts_after(voyage, other))
    }

    if shifts_after(voyage, tick) { shifts.push(tick) }
  }

  shifts
}

// The day repeats, so a spell's last tick may come before its first.
pub data Spell { first: Tick, last: Tick }

pub fn Spell.includes(self, tick: Tick) -> Bool {
  if @first <= @last { @first <= tick <= @last } else { tick >= @first or tick <= @last }
}

pub fn Spell.is_rest(self) -> Bool {
  claim result == ((@last - @first + 288) % 288 * 5 + 5 >= 60)

  ticks = @last - @first + 1 + if @first <= @last { 0 } else { ticks_per_day }
  ticks >= ticks_per_hour
}

pub fn spell_at(shifts: [Tick], tick: Tick) -> Spell {
  claim result.includes(tick)

  // It runs from one red mark to the next, and has none inside it.
  claim shifts.is_empty() or (shifts.has(previous(result.first)) and shifts.has(result.last))
  claim every shift in shifts { shift == result.last or not result.includes(shift) }

  earliest = shifts.min() else return Spell { first: 0, last: ticks_per_day - 1 }
  latest = shifts.max() else panic("a list with a least item has a greatest")
  Spell {
    first: next(shifts.filter(shift => shift < tick).max() else latest),
    last: shifts.filter(shift => shift >= tick).min() else earliest,
  }
}

// Every tick of a spell finds the same spell, so a mark shows all through it.
pub proof fn spells_never_overlap(shifts: [Tick], tick: Tick, other: Tick) {
  claim spell_at(shifts, tick).includes(other)
    == (spell_at(shifts, other) == spell_at(shifts, tick))
}

pub proof fn he_keeps_to_one_frame(voyage: Voyage, spell: Spell, tick: Tick) {
  require spell == spell_at(shifts_of(voyage), tick)

  claim voyage.stowaway.room_at(tick).frame == voyage.stowaway.room_at(spell.first).frame

  decreases if tick >= spell.first {
    tick - spell.first
  } else {
    tick + ticks_per_day - spell.first
  }

  if tick != spell.first { he_keeps_to_one_frame(voyage, spell, previous(tick)) }
}

// The spell before, but only in the first five minutes of a new one.
pub fn just_ended(shifts: [Tick], tick: Tick) -> Spell? {
  if shifts.has(previous(tick)) { spell_at(shifts, previous(tick)) } else { none }
}

// These begin with the one through six in the morning.
pub fn rests_between(shifts: [Tick]) -> List<Spell> {
  claim every rest in result { rest.is_rest() and rest == spell_at(shifts, rest.first) }
  claim every tick: Tick {
    if not shifts.is_empty() and spell_at(shifts, tick).is_rest() {
      result.has(spell_at(shifts, tick))
    }
  }

  shifts.map(shift => spell_at(shifts, shift)).filter(spell => spell.is_rest())
}
