// The four stars that a catch can earn.
import ./clock { Tick }
import ./notebook { verdict_on }
import ./search { Search }
import ./spells { Spell, rests_between, red_marks_of, spell_at }
import ./voyage { Voyage }

pub type Star = within_par | first_key | without_cat | whole_day

pub fn Star.is_earned(self, voyage: Voyage, search: Search, par: Int) -> Bool {
  claim if self == :whole_day {
    result
      == (search.capture is some(capture) and not search.has_asked_cat and every tick: Tick {
        is_settled(voyage, search, spell_at(red_marks_of(voyage), tick), capture.tick)
      })
  }

  // Chalk, right or wrong, has no say in the other three.
  claim match self {
    :within_par => result == (search.capture is not none and search.inspected.size <= par)
    :first_key => result == (search.capture is not none and search.keys_left() == 3)
    :without_cat => result == (search.capture is not none and not search.has_asked_cat)
    :whole_day => true
  }

  search.capture is not none and match self {
    :within_par => search.inspected.size <= par
    :first_key => search.misses.is_empty()
    :without_cat => not search.has_asked_cat
    :whole_day => not search.has_asked_cat and has_his_rests_right(voyage, search)
  }
}

// Whether this spell is no bar to the fourth star.
spec fn is_settled(voyage: Voyage, search: Search, spell: Spell, caught_at: Tick) -> Bool {
  not spell.is_rest()
    or spell.includes(0)
    or spell.includes(caught_at)
    or search.chalk.sign_in(spell, voyage.stowaway.room_at(spell.first)) is some(:ring)
}

// The rest through six in the morning can't always be worked out, so it doesn't count.
fn has_his_rests_right(voyage: Voyage, search: Search) -> Bool {
  rests = rests_between(red_marks_of(voyage))
  rests.all(rest => rest.includes(0) or verdict_on(voyage, search, rest) == :right)
}
