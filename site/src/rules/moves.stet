// The moves that change a search, and what holds whichever is made.
import ./chalk { Chalk, Sign }
import ./clock { Tick }
import ./deduction { stays_sharp }
import ./linking { take_up }
import ./search { Opening, Search }
import ./ship { Room }
import ./spells { Spell }
import ./voyage { Voyage }

// A chalk move says what the room is left with, so making it twice can't rub it out by mistake. A
// link's move has the chalk that was `seen` here when the link was accepted.
pub type Move =
  | inspect(Room)
  | ask_cat
  | open(Opening)
  | chalk(tick: Tick, room: Room, sign: Sign?)
  | take_up(linked: Search, seen: Chalk)

pub fn make(edit search: Search, voyage: Voyage, move: Move) {
  // So no search that was really played is thrown away when the player comes back to it.
  claim if old search.is_possible(voyage) { search.is_possible(voyage) }

  // No move gives back a key, or undoes an ending.
  claim search.keys_left() <= old search.keys_left()
  claim if old search.is_over() { identical(search, old search) }

  // Nor does one forget an inspection, an opened locker or the cat.
  claim search.has_the_moves_of(old search)

  // Chalking changes only the chalk, and nothing else changes that but a link.
  claim match move {
    :chalk(_, _, _) => identical(search, (old search).with_chalk(search.chalk))
    :take_up(linked, _) =>
      identical(search, old search) or identical(search, linked.with_chalk(search.chalk))
    else => identical(search.chalk, old search.chalk)
  }

  // A link never costs a mark that was made after it was accepted, or one that it has too.
  claim if move is :take_up(linked, seen) {
    every spell: Spell {
      every room: Room {
        mark = (old search.chalk).sign_in(spell, room)
        is_given_up =
          seen.sign_in(spell, room) == mark and linked.chalk.sign_in(spell, room) != mark
        mark is none or is_given_up or search.chalk.sign_in(spell, room) == mark
      }
    }
  }

  match move {
    :inspect(room) => search.inspect(room)
    :ask_cat => search.ask_cat(voyage)
    :open(opening) => search.open_locker(voyage, opening)
    :chalk(tick, room, sign) => search.mark(voyage, tick, room, sign)
    :take_up(linked, seen) => take_up(edit search, voyage, linked, seen)
  }

  proof stays_sharp(voyage, old search.inspected, search.inspected)
}

// Unless another tab has changed the chalk since, a link is taken whole or not at all.
pub proof fn a_link_is_taken_whole(own: Search, voyage: Voyage, linked: Search, seen: Chalk) {
  spec after = after_link(own, voyage, linked, seen)

  require own.chalk == seen

  claim identical(after, own) or identical(after, linked)
}

spec fn after_link(own: Search, voyage: Voyage, linked: Search, seen: Chalk) -> Search {
  var search = own
  make(edit search, voyage, :take_up(linked, seen))
  search
}
