// What the notebook says about each of his rests.
import ./search { Search, Verdict }
import ./ship { Room }
import ./spells { Spell, rests_between, shifts_of }
import ./voyage { Voyage }

pub data Answer { room: Room, verdict: Verdict }

// There's no answer until the search is over.
pub data Note { rest: Spell, ringed: Room?, answer: Answer? }

pub fn notes(voyage: Voyage, search: Search) -> List<Note> {
  rests_between(shifts_of(voyage)).map(rest => note_on(voyage, search, rest))
}

fn note_on(voyage: Voyage, search: Search, rest: Spell) -> Note {
  claim result.rest == rest and result.ringed == search.chalk.ring_in(rest)
  claim (result.answer is none) == not search.is_over()
  claim if result.answer is some(answer) {
    answer.room == voyage.stowaway.room_at(rest.first)
      and answer.verdict == search.verdict_on(voyage, rest)
  }

  answer = Answer {
    room: voyage.stowaway.room_at(rest.first),
    verdict: search.verdict_on(voyage, rest),
  }

  Note {
    rest,
    ringed: search.chalk.ring_in(rest),
    answer: if search.is_over() { answer } else { none },
  }
}
