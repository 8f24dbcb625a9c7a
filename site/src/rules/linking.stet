// How a search is written in a link and read from one, and what a browser makes of it.
import codec
import crc { crc32 }
import json
import ./deduction { stays_sharp }
import ./resuming { saved_text }
import ./search { Search }
import ./voyage { Voyage, VoyageNumber }

// This is what follows the link's "#". It has only characters that an address leaves as they are.
pub fn link_text(number: VoyageNumber, search: Search) -> Text {
  sealed(number, codec.base64_url(saved_text(search)))
}

// The seal shows up a link that was cut short, garbled, or moved to another voyage. Anyone can make
// one, so it doesn't show that the search could have happened.
fn sealed(number: VoyageNumber, body: Str) -> Text { "{body}.{number}.{crc32(0, body)}" }

fn read_link(number: VoyageNumber, text: Str) -> Search? {
  (body, _) = text.cut('.')
  if text != sealed(number, body) { return none }
  json.try_decode<Search>(try (try codec.from_base64(body)).utf8())
}

// A mark that a link lacks may have been rubbed out on purpose, or made here since. Only the player
// knows which.
pub type Link = unreadable | lacks_moves | lacks_chalk(Search) | lacks_nothing(Search)

// How a link compares with `own`, which is this browser's search of that voyage.
pub fn judge_link(voyage: Voyage, number: VoyageNumber, text: Str, own: Search) -> Link {
  // No text brings in a search that couldn't have happened, or undoes a move or an ending.
  claim if result is :lacks_chalk(linked) | :lacks_nothing(linked) {
    linked.is_possible(voyage)
      and linked.has_the_moves_of(own)
      and (not own.is_over() or linked == own)
  }

  // And no mark is lost without a question.
  claim if result is :lacks_nothing(linked) { own.chalk.is_within(linked.chalk) }

  // Nor does a search that has begun gain an inspection, a spent key, the cat or an ending.
  claim if result is :lacks_nothing(linked) and own != Search() {
    own.has_the_moves_of(linked) and linked.is_over() == own.is_over()
  }

  linked = read_link(number, text) else return :unreadable
  if not linked.is_possible(voyage) { return :unreadable }
  if not own.leads_to(linked) { return :lacks_moves }
  if own.chalk.is_within(linked.chalk) { :lacks_nothing(linked) } else { :lacks_chalk(linked) }
}

pub proof fn a_link_holds_its_search(number: VoyageNumber, search: Search) {
  claim read_link(number, link_text(number, search)) == search
}

pub proof fn a_link_opens_as_it_was_copied(
  voyage: Voyage,
  number: VoyageNumber,
  search: Search,
  own: Search,
) {
  require search.is_possible(voyage)

  claim match judge_link(voyage, number, link_text(number, search), own) {
    :unreadable => false
    :lacks_moves => not own.leads_to(search)
    :lacks_chalk(linked) => linked == search and not own.chalk.is_within(search.chalk)
    :lacks_nothing(linked) => linked == search
  }

  a_link_holds_its_search(number, search)
  if read_link(number, link_text(number, search)) is some(linked) {
    stays_sharp(voyage, search.inspected, linked.inspected)
    prove linked.is_possible(voyage)
  }
}

pub proof fn a_new_browser_takes_any_link(search: Search) {
  claim Search().leads_to(search) and Search().chalk.is_within(search.chalk)
}

pub proof fn a_cut_link_is_never_read(number: VoyageNumber, search: Search, part: Str) {
  require link_text(number, search).starts_with(part) and part != link_text(number, search)

  claim read_link(number, part) is none
}

pub proof fn a_link_is_for_one_voyage(number: VoyageNumber, other: VoyageNumber, search: Search) {
  require other != number

  claim read_link(other, link_text(number, search)) is none
}
