// The red marks on the clock, and the spells that they cut the day into. A spell is worked out from
// the marks alone, so it says nothing that the clock doesn't.
import ./clock { Tick, next, previous, ticks_per_day, ticks_per_hour }
import ./voyage { Voyage }

// Whether the leftover changes after this tick, which it does only when he changes frames.
pub fn has_red_mark_after(voyage: Voyage, tick: Tick) -> Bool {
  voyage.stowaway.room_at(tick).frame != voyage.stowaway.room_at(next(tick)).frame
}

// The ticks that have a red mark after them, in order.
pub fn red_marks_of(voyage: Voyage) -> List<Tick> {
  claim result == range_list(0, ticks_per_day).filter(tick => has_red_mark_after(voyage, tick))
  claim every tick: Tick {
    result.has(tick)
      == (voyage.stowaway.room_at(tick).frame != voyage.stowaway.room_at(next(tick)).frame)
  }

  var red_marks = List<Tick>()
  for tick in 0..ticks_per_day {
    invariant red_marks == range_list(0, tick).filter(other => has_red_mark_after(voyage, other))
    invariant every other: Tick {
      red_marks.has(other) == (other < tick and has_red_mark_after(voyage, other))
    }

    if has_red_mark_after(voyage, tick) { red_marks.push(tick) }
  }

  red_marks
}

// The day repeats, so a spell's last tick may come before its first.
pub data Spell { first: Tick, last: Tick }

pub fn Spell.includes(self, tick: Tick) -> Bool {
  if @first <= @last { @first <= tick <= @last } else { tick >= @first or tick <= @last }
}

pub fn Spell.is_rest(self) -> Bool {
  claim result == ((@last - @first + 288) % 288 * 5 + 5 >= 60)

  ticks = @last - @first + 1 + if @first <= @last { 0 } else { ticks_per_day }
  ticks >= ticks_per_hour
}

pub fn spell_at(red_marks: [Tick], tick: Tick) -> Spell {
  claim result.includes(tick)

  // It runs from one red mark to the next, and has none inside it.
  claim red_marks.is_empty()
    or (red_marks.has(previous(result.first)) and red_marks.has(result.last))
  claim every red_mark in red_marks { red_mark == result.last or not result.includes(red_mark) }

  earliest = red_marks.min() else return Spell { first: 0, last: ticks_per_day - 1 }
  latest = red_marks.max() else panic("a list with a least item has a greatest")
  Spell {
    first: next(red_marks.filter(red_mark => red_mark < tick).max() else latest),
    last: red_marks.filter(red_mark => red_mark >= tick).min() else earliest,
  }
}

// Every tick of a spell finds the same spell, so a mark shows all through it.
pub proof fn spells_never_overlap(red_marks: [Tick], tick: Tick, other: Tick) {
  claim spell_at(red_marks, tick).includes(other)
    == (spell_at(red_marks, other) == spell_at(red_marks, tick))
}

pub proof fn he_keeps_to_one_frame(voyage: Voyage, spell: Spell, tick: Tick) {
  require spell == spell_at(red_marks_of(voyage), tick)

  claim voyage.stowaway.room_at(tick).frame == voyage.stowaway.room_at(spell.first).frame

  decreases if tick >= spell.first {
    tick - spell.first
  } else {
    tick + ticks_per_day - spell.first
  }

  if tick != spell.first { he_keeps_to_one_frame(voyage, spell, previous(tick)) }
}

// The spell before, but only in the first five minutes of a new one.
pub fn just_ended(red_marks: [Tick], tick: Tick) -> Spell? {
  if red_marks.has(previous(tick)) { spell_at(red_marks, previous(tick)) } else { none }
}

// These begin with the one through six in the morning.
pub fn rests_between(red_marks: [Tick]) -> List<Spell> {
  claim every rest in result { rest.is_rest() and rest == spell_at(red_marks, rest.first) }
  claim every tick: Tick {
    if not red_marks.is_empty() and spell_at(red_marks, tick).is_rest() {
      result.has(spell_at(red_marks, tick))
    }
  }

  red_marks.map(red_mark => spell_at(red_marks, red_mark)).filter(spell => spell.is_rest())
}
