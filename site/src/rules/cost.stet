// What it would cost the player to go on from a link.
import ./chalk { Chalk }
import ./ship { Room }
import ./spells { Spell }
import ./search { Search }

// The page words its question from this, so it holds nothing of the link's rooms or times. It does
// hold the player's own marks that would be lost, and not just how many, since a yes gives up only
// those. If another tab swaps one of them for a new mark meanwhile, the player is asked again.
pub data Cost {
  inspections: Int = 0,
  keys: Int = 0,
  asks_cat: Bool = false,
  ends_search: Bool = false,
  lost_chalk: Chalk = Chalk(),
}

pub fn cost_of(own: Search, linked: Search) -> Cost {
  claim result.inspections == linked.inspected.count(room => not own.inspected.has(room))
  claim if linked.has_the_moves_of(own) { result.keys == own.keys_left() - linked.keys_left() }
  claim result.asks_cat == (linked.has_asked_cat and not own.has_asked_cat)
  claim result.ends_search == (linked.is_over() and not own.is_over())
  claim identical(result.lost_chalk, own.chalk.without(linked.chalk))
  claim result.lost_chalk.is_empty() == own.chalk.is_within(linked.chalk)

  Cost {
    inspections: linked.inspected.count(room => not own.inspected.has(room)),
    keys: linked.misses.count(miss => not own.misses.has(miss)),
    asks_cat: linked.has_asked_cat and not own.has_asked_cat,
    ends_search: linked.is_over() and not own.is_over(),
    lost_chalk: own.chalk.without(linked.chalk),
  }
}

pub fn Cost.is_within(self, agreed: Cost) -> Bool {
  @inspections <= agreed.inspections
    and @keys <= agreed.keys
    and (agreed.asks_cat or not @asks_cat)
    and (agreed.ends_search or not @ends_search)
    and @lost_chalk.is_within(agreed.lost_chalk)
}

// Whether going from `own` to `linked` does nothing to the player that this doesn't allow for.
pub spec fn Cost.covers(self, own: Search, linked: Search) -> Bool {
  linked.inspected.count(room => not own.inspected.has(room)) <= @inspections
    and linked.misses.count(miss => not own.misses.has(miss)) <= @keys
    and (if linked.has_asked_cat { own.has_asked_cat or @asks_cat })
    and (if linked.is_over() { own.is_over() or @ends_search })
    and every spell: Spell {
      every room: Room {
        sign = own.chalk.sign_in(spell, room)
        sign is none
          or sign == linked.chalk.sign_in(spell, room)
          or sign == @lost_chalk.sign_in(spell, room)
      }
    }
}
