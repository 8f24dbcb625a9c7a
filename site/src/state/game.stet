// The voyage that's being played, its search, and the clues that they give. During a search, no
// other file outside the rules holds the voyage, so whatever needs it is here.
import ../rules/balance { known_loads, take_reading }
import ../rules/deduction
import ../rules/disclosure { KnownStores }
import ../rules/linking { Link }
import ../rules/moves { Move }
import ../rules/notebook
import ../rules/resuming { resume, saved_text }
import ../rules/search { Search }
import ../rules/ship { Room }
import ../rules/spells { just_ended, red_marks_of, spell_at }
import ../rules/voyage { Voyage, VoyageNumber }
import ./address
import ./day
import ./replay
import ./saves

pub var number = address.first_voyage()
pub var search = Search()

// This is private, so that no view can give him away. They get it only once it's revealed.
live voyage = Voyage(@number)

pub live revealed = disclosure.revealed(@voyage, @search)
pub live routines = @voyage.routines
pub live par = deduction.par(@voyage)
pub live loads = known_loads(@voyage, @search.inspected, day.tick)
pub live reading = take_reading(@voyage, @search.inspected, day.tick)
pub live frames = @reading.frames()
pub live is_sharp = deduction.is_sharp(@voyage, @search.inspected)
pub live red_marks = red_marks_of(@voyage)
pub live spell = spell_at(@red_marks, day.tick)
pub live spell_just_ended = just_ended(@red_marks, day.tick)
pub live notes = notebook.notes(@voyage, @search)

// The rooms that the cat marks. She only comes out once she's been asked.
live suspects_by_tick = deduction.suspects_by_tick(@voyage)

pub live paw_prints: List<Room> = if @search.has_asked_cat and not @search.is_over() {
  @suspects_by_tick[day.tick]
} else {
  []
}

pub fn stores_in(room: Room) -> KnownStores { disclosure.known_stores(@voyage, @search, room) }

pub fn has_found_crumbs(room: Room) -> Bool { disclosure.has_found_crumbs(@voyage, @search, room) }

pub fn judge_link(text: Str) -> Link {
  is_saved = saves.holds(@number, saved_text(@search))
  linking.judge_link(@voyage, @number, text, @search, is_saved: is_saved)
}

pub fn make(move: Move) {
  was_over = @search.is_over()
  moves.make(edit @search, @voyage, move)
  saves.save_move(@number, move, saved_text(@search))
  keep_clock_in_step(was_over)
}

// Goes on from the search as the browser has it, and from any moves that it couldn't save.
pub fn catch_up() {
  was_over = @search.is_over()
  @search = resume(@voyage, saves.read_search(@number))
  for move in saves.unsaved_moves(@number) { moves.make(edit @search, @voyage, move) }
  keep_clock_in_step(was_over)
}

// Whether it's ended by a move, a link or another tab, a search stops the clock at its last locker.
// It can only start again if the browser's copy is wiped.
fn keep_clock_in_step(was_over: Bool) {
  if not was_over and @search.ending() is some(ending) { day.stop_at(ending.tick) }
  if was_over and not @search.is_over() { replay.finish() }
}

pub fn change_voyage(other: VoyageNumber) {
  @number = other
  @search = Search()
}
