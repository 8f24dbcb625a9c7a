// What this browser keeps. Each voyage has its own key, so no search can spoil another. That rules
// out a `storage.slot`, whose key can't change with the voyage.
import ../rules/moves { Move }
import ../rules/voyage { VoyageNumber }

pub const search_prefix = "search/"
const last_played_key = "last-played"

// Whether the browser took the latest write.
var is_working = true

// The moves on each voyage that the browser couldn't save. They're tried again with the next one.
var unsaved = Map<VoyageNumber, List<Move>>()

pub fn is_saving(number: VoyageNumber) -> Bool { @is_working and not @unsaved.has(number) }

pub fn unsaved_moves(number: VoyageNumber) -> List<Move> { @unsaved.get(number) else [] }

fn write(key: Str, text: Str) { @is_working = Storage.set(:local, key, text) }

pub fn read_search(number: VoyageNumber) -> Text {
  Storage.get(:local, "{search_prefix}{number}") else ""
}

pub fn holds(number: VoyageNumber, text: Str) -> Bool { read_search(number) == text }

// Saves the text of the search that this move has led to, or else keeps the move.
pub fn save_move(number: VoyageNumber, move: Move, text: Str) {
  note_played(number)
  write("{search_prefix}{number}", text)
  if @is_working {
    _ = @unsaved.swap_remove(number)
  } else {
    @unsaved.get_or_insert(number, []).push(move)
  }
}

pub fn last_played() -> VoyageNumber? {
  VoyageNumber.of(try (try Storage.get(:local, last_played_key)).to_int())
}

pub fn note_played(number: VoyageNumber) { write(last_played_key, "{number}") }
