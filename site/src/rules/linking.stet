// How a search is written in a link and read from one, and what a browser makes of it.
import codec
import crc { crc32 }
import json
import ./resuming { saved_text }
import ./search { Search }
import ./voyage { Voyage, VoyageNumber }

// This is what follows the link's "#". It has only characters that an address leaves as they are.
pub fn link_text(number: VoyageNumber, search: Search) -> Text {
  sealed(number, codec.base64_url(saved_text(search)))
}

// The seal shows up a link that was cut short, garbled, or moved to another voyage. Anyone can make
// one, so it doesn't show that the search could have happened.
fn sealed(number: VoyageNumber, body: Str) -> Text { "{body}.{number}.{crc32(0, body)}" }

fn read_link(number: VoyageNumber, text: Str) -> Search? {
  (body, _) = text.cut('.')
  if text != sealed(number, body) { return none }
  json.try_decode<Search>(try (try codec.from_base64(body)).utf8())
}

// A mark that a link lacks may have been rubbed out on purpose, or made here since. Only the player
// knows which.
pub type Link = unreadable | lacks_moves | lacks_chalk(Search) | lacks_nothing(Search)

// How a link compares with `own`, which is this browser's search of that voyage.
pub fn judge_link(voyage: Voyage, number: VoyageNumber, text: Str, own: Search) -> Link {
  linked = read_link(number, text) else return :unreadable
  if not linked.is_possible(voyage) { return :unreadable }
  if not own.leads_to(linked) { return :lacks_moves }
  if own.chalk.is_within(linked.chalk) { :lacks_nothing(linked) } else { :lacks_chalk(linked) }
}
