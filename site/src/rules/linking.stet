// How a search is written in a link, and read from one.
import codec
import crc { crc32 }
import json
import ./resuming { saved_text }
import ./search { Search }
import ./voyage { VoyageNumber }

// This is what follows the link's "#". It has only characters that an address leaves as they are.
pub fn link_text(number: VoyageNumber, search: Search) -> Text {
  sealed(number, codec.base64_url(saved_text(search)))
}

// The seal shows up a link that was cut short, garbled, or moved to another voyage. Anyone can make
// one, so it doesn't show that the search could have happened.
fn sealed(number: VoyageNumber, body: Str) -> Text { "{body}.{number}.{crc32(0, body)}" }

pub fn read_link(number: VoyageNumber, text: Str) -> Search? {
  (body, _) = text.cut('.')
  if text != sealed(number, body) { return none }
  json.try_decode<Search>(try (try codec.from_base64(body)).utf8())
}
