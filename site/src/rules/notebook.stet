// What the notebook says about each of his rests.
import ./search { Search }
import ./ship { Room }
import ./spells { Spell, rests_between, red_marks_of }
import ./voyage { Voyage }

pub type Verdict = right | wrong | blank

pub data Answer { room: Room, verdict: Verdict }

// There's no answer until the search is over.
pub data Note { rest: Spell, ringed: Room?, answer: Answer? }

pub fn notes(voyage: Voyage, search: Search) -> List<Note> {
  rests_between(red_marks_of(voyage)).map(rest => note_on(voyage, search, rest))
}

fn note_on(voyage: Voyage, search: Search, rest: Spell) -> Note {
  claim result.rest == rest and result.ringed == search.chalk.ring_in(rest)
  claim (result.answer is none) == not search.is_over()
  claim if result.answer is some(answer) {
    answer.room == voyage.stowaway.room_at(rest.first)
      and answer.verdict == verdict_on(voyage, search, rest)
  }

  answer = Answer {
    room: voyage.stowaway.room_at(rest.first),
    verdict: verdict_on(voyage, search, rest),
  }

  Note {
    rest,
    ringed: search.chalk.ring_in(rest),
    answer: if search.is_over() { answer } else { none },
  }
}

// Whether the player had his room for this rest. Catching him during it outranks any chalk.
pub fn verdict_on(voyage: Voyage, search: Search, rest: Spell) -> Verdict {
  spec is_caught_then = search.capture is some(capture) and rest.includes(capture.tick)
  spec his_room = voyage.stowaway.room_at(rest.first)
  claim (result == :right)
    == (is_caught_then or search.chalk.sign_in(rest, his_room) is some(:ring))
  claim (result == :blank) == (not is_caught_then and search.chalk.ring_in(rest) is none)

  if search.capture is some(capture) and rest.includes(capture.tick) { return :right }
  ringed = search.chalk.ring_in(rest) else return :blank
  if ringed == voyage.stowaway.room_at(rest.first) { :right } else { :wrong }
}
