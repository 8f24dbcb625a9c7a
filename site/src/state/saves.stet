// What this browser keeps. Each voyage has its own key, so no search can spoil another. That rules
// out a `storage.slot`, whose key can't change with the voyage.
import ../rules/resuming { saved_text }
import ../rules/search { Search }
import ../rules/voyage { VoyageNumber }

pub const search_prefix = "search/"
const last_played_key = "last-played"

// Whether the browser took the latest write.
pub var is_working = true

fn write(key: Str, text: Str) { @is_working = Storage.set(:local, key, text) }

pub fn read_search(number: VoyageNumber) -> Text {
  Storage.get(:local, "{search_prefix}{number}") else ""
}

pub fn holds(number: VoyageNumber, search: Search) -> Bool {
  read_search(number) == saved_text(search)
}

pub fn write_search(number: VoyageNumber, text: Str) { write("{search_prefix}{number}", text) }

pub fn last_played() -> VoyageNumber? {
  VoyageNumber.of(try (try Storage.get(:local, last_played_key)).to_int())
}

pub fn note_played(number: VoyageNumber) { write(last_played_key, "{number}") }
