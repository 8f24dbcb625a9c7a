// How a search is put away, and taken up again.
import json
import ./deduction
import ./search { Search }
import ./voyage { Voyage }

pub fn saved_text(search: Search) -> Text { json.encode(search) }

// Anyone may have written the text, so this starts afresh unless it could really have happened.
pub fn resume(voyage: Voyage, text: Str) -> Search {
  // No text can win him from the wrong locker, or call the cat early.
  claim if result.capture is some(capture) { voyage.stowaway.room_at(capture.tick) == capture.room }
  claim every miss in result.misses { voyage.stowaway.room_at(miss.tick) != miss.room }
  claim if result.has_asked_cat { deduction.is_sharp(voyage, result.inspected) }

  if json.try_decode<Search>(text) is some(saved) and saved.is_possible(voyage) {
    saved
  } else {
    Search()
  }
}

pub proof fn comes_back_as_it_was_left(voyage: Voyage, search: Search) {
  require search.is_possible(voyage)

  claim resume(voyage, saved_text(search)) == search

  prove json.try_decode<Search>(saved_text(search)) == search

  if json.try_decode<Search>(saved_text(search)) is some(saved) {
    deduction.stays_sharp(voyage, search.inspected, saved.inspected)
  }
}
