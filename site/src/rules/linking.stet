// How a search is written in a link and read from one, and what a browser makes of it.
import codec
import crc { crc32 }
import json
import ./chalk { Chalk }
import ./cost { Cost, cost_of }
import ./deduction { stays_sharp }
import ./resuming { saved_text }
import ./search { Search }
import ./voyage { Voyage, VoyageNumber }

// This is what follows the link's "#". It has only characters that an address leaves as they are.
pub fn link_text(number: VoyageNumber, search: Search) -> Text {
  sealed(number, codec.base64_url(saved_text(search)))
}

// The seal shows up a link that was cut short, garbled, or moved to another voyage. Anyone can make
// one, so it doesn't show that the search could have happened.
fn sealed(number: VoyageNumber, body: Str) -> Text { "{body}.{number}.{crc32(0, body)}" }

fn read_link(number: VoyageNumber, text: Str) -> Search? {
  (body, _) = text.cut('.')
  if text != sealed(number, body) { return none }
  json.try_decode<Search>(try (try codec.from_base64(body)).utf8())
}

pub type Refusal = unreadable | lacks_moves

// A welcome link is taken up at once, and a costly one only if the player agrees.
pub type Link = refused(Refusal) | costly(linked: Search, cost: Cost) | welcome(Search)

// A search has begun once it has had a move or a mark in it. Only those save it, so one that's
// blank but saved has begun too, and its chalk was rubbed out again.
fn has_begun(own: Search, is_saved: Bool) -> Bool {
  claim result
    == (is_saved
      or own.inspected.size > 0
      or own.keys_left() < 3
      or own.is_over()
      or own.has_asked_cat
      or not own.chalk.is_empty())

  is_saved or own != Search()
}

// How a link compares with `own`, which is this browser's search of that voyage.
pub fn judge_link(
  voyage: Voyage,
  number: VoyageNumber,
  text: Str,
  own: Search,
  is_saved: Bool = false,
) -> Link {
  // Nothing is offered but the search that the text holds, so a text that holds none is refused.
  claim if result is :costly(linked, _) | :welcome(linked) { read_link(number, text) == linked }

  // No text brings in a search that couldn't have happened, or undoes a move or an ending.
  claim if result is :costly(linked, _) | :welcome(linked) {
    linked.is_possible(voyage)
      and linked.has_the_moves_of(own)
      and (not own.is_over() or linked == own)
  }

  // And no mark is lost without a question.
  claim if result is :welcome(linked) { own.chalk.is_within(linked.chalk) }

  // Nor does a search that has begun gain an inspection, a spent key, the cat or an ending.
  claim if result is :welcome(linked) and has_begun(own, is_saved) {
    own.has_the_moves_of(linked) and linked.is_over() == own.is_over()
  }

  // The question has the link's true cost, and isn't asked for nothing.
  claim if result is :costly(linked, cost) {
    cost == cost_of(own, linked) and not Cost {}.covers(own, linked)
  }

  linked = read_link(number, text) else return :refused(:unreadable)
  if not linked.is_possible(voyage) { return :refused(:unreadable) }
  if not has_begun(own, is_saved) { return :welcome(linked) }
  weigh_link(linked, own, Cost {})
}

// How a link stands once the player has agreed to this much. Another tab may have changed `own`
// since they were asked.
pub fn weigh_link(linked: Search, own: Search, agreed: Cost) -> Link {
  claim match result {
    :refused(:unreadable) => false
    :refused(:lacks_moves) => not own.leads_to(linked)
    :costly(offered, cost) => own.leads_to(linked)
      and not agreed.covers(own, linked)
      and identical(offered, linked)
      and cost == cost_of(own, linked)
    :welcome(taken) =>
      own.leads_to(linked) and agreed.covers(own, linked) and identical(taken, linked)
  }

  if not own.leads_to(linked) { return :refused(:lacks_moves) }
  cost = cost_of(own, linked)
  if cost.is_within(agreed) { :welcome(linked) } else { :costly(linked, cost) }
}

// Goes on from a link's search, unless that would be a way round the rules. A link that couldn't be
// saved is taken up again and again, so another tab may have changed the chalk since it was `seen`.
pub fn take_up(edit own: Search, voyage: Voyage, linked: Search, seen: Chalk) {
  spec is_allowed =
    not old own.is_over() and linked.has_the_moves_of(old own) and linked.is_possible(voyage)
  spec merged = (old own.chalk).merge(seen, linked.chalk)
  claim identical(own, if is_allowed { linked.with_chalk(merged) } else { old own })

  if own.is_over() or not own.leads_to(linked) or not linked.is_possible(voyage) { return }
  own = linked.with_chalk(own.chalk.merge(seen, linked.chalk))
}

// So the player is asked only once, unless their search changes meanwhile.
pub proof fn a_yes_is_enough(linked: Search, own: Search) {
  require own.leads_to(linked)

  claim weigh_link(linked, own, cost_of(own, linked)) is :welcome(_)
}

pub proof fn a_link_holds_its_search(number: VoyageNumber, search: Search) {
  claim read_link(number, link_text(number, search)) == search
}

pub proof fn a_link_opens_as_it_was_copied(
  voyage: Voyage,
  number: VoyageNumber,
  search: Search,
  own: Search,
  is_saved: Bool,
) {
  require search.is_possible(voyage)

  claim match judge_link(voyage, number, link_text(number, search), own, is_saved: is_saved) {
    :refused(:unreadable) => false
    :refused(:lacks_moves) => not own.leads_to(search)
    :costly(linked, _) => linked == search and has_begun(own, is_saved)
    :welcome(linked) => linked == search
  }

  a_link_holds_its_search(number, search)
  if read_link(number, link_text(number, search)) is some(linked) {
    stays_sharp(voyage, search.inspected, linked.inspected)
    prove linked.is_possible(voyage)
    leads_to_equals_alike(own, linked, search)
  }
}

proof fn leads_to_equals_alike(own: Search, one: Search, other: Search) {
  require one == other

  claim own.leads_to(one) == own.leads_to(other)
}

pub proof fn a_new_browser_takes_any_link(search: Search) {
  claim Search().leads_to(search) and Search().chalk.is_within(search.chalk)
}

pub proof fn a_cut_link_is_never_read(number: VoyageNumber, search: Search, part: Str) {
  require link_text(number, search).starts_with(part) and part != link_text(number, search)

  claim read_link(number, part) is none
}

pub proof fn a_link_is_for_one_voyage(number: VoyageNumber, other: VoyageNumber, search: Search) {
  require other != number

  claim read_link(other, link_text(number, search)) is none
}
