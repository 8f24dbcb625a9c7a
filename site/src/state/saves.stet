// What this browser keeps. Each voyage has its own key, so no search can spoil another. That rules
// out a `storage.slot`, whose key can't change with the voyage.
import ../rules/voyage { VoyageNumber }

pub const search_prefix = "search/"
const last_played_key = "last-played"

pub fn read_search(number: VoyageNumber) -> Text {
  Storage.get(:local, "{search_prefix}{number}") else ""
}

// Returns false if it couldn't be saved.
pub fn write_search(number: VoyageNumber, text: Str) -> Bool {
  Storage.set(:local, "{search_prefix}{number}", text)
}

pub fn last_played() -> VoyageNumber? {
  VoyageNumber.of(try (try Storage.get(:local, last_played_key)).to_int())
}

pub fn note_played(number: VoyageNumber) { _ = Storage.set(:local, last_played_key, "{number}") }
