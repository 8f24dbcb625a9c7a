// The voyage that's being played, and how the search is going.
import router
import storage
import tab
import ../rules/balance { known_loads, take_reading }
import ../rules/chalk { Sign }
import ../rules/deduction
import ../rules/disclosure { KnownStores }
import ../rules/linking { Link, link_text }
import ../rules/notebook
import ../rules/resuming { resume, saved_text }
import ../rules/search { Move, Opening, Search }
import ../rules/ship { Room }
import ../rules/spells { just_ended, shifts_of, spell_at }
import ../rules/voyage { Voyage, VoyageNumber, voyage_count }
import ./day
import ./links
import ./replay
import ./saves

pub var number = number_in_address() else saves.last_played() else (1 + Random.below(voyage_count))
pub var search = Search()
pub var selected: Room? = none

// The moves on each voyage that the browser couldn't save. They're tried again with the next one.
var unsaved = Map<VoyageNumber, List<Move>>()

pub live is_saving = saves.is_working and not @unsaved.has(@number)

// This is private, so that no view can give him away. They get it only once it's revealed.
live voyage = Voyage(@number)

pub live revealed = disclosure.revealed(@voyage, @search)
pub live routines = @voyage.routines
pub live par = deduction.par(@voyage)
pub live loads = known_loads(@voyage, @search.inspected, day.tick)
pub live reading = take_reading(@voyage, @search.inspected, day.tick)
pub live frames = @reading.frames()
pub live is_sharp = deduction.is_sharp(@voyage, @search.inspected)
pub live shifts = shifts_of(@voyage)
pub live spell = spell_at(@shifts, day.tick)
pub live spell_just_ended = just_ended(@shifts, day.tick)
pub live notes = notebook.notes(@voyage, @search)

// The rooms that the cat marks. She only comes out once she's been asked.
live suspects_by_tick = deduction.suspects_by_tick(@voyage)

pub live cat_marks: List<Room> = if @search.has_had_help and not @search.is_over() {
  @suspects_by_tick[day.tick]
} else {
  []
}

pub fn stores_in(room: Room) -> KnownStores { disclosure.known_stores(@voyage, @search, room) }

pub fn has_found_crumbs(room: Room) -> Bool { disclosure.has_found_crumbs(@voyage, @search, room) }

pub fn select(room: Room) { @selected = room }

pub fn inspect(room: Room) { play(:inspect(room)) }

pub fn ask_cat() { play(:ask_cat) }

pub fn open_locker(room: Room) {
  day.stop()
  play(:open(Opening { room, tick: day.tick }))
}

pub fn chalk(room: Room, sign: Sign) {
  // The keys still work after the search, and mustn't stop the replay.
  if @search.is_over() { return }

  // Whether it makes a mark or rubs one out goes by what the player can see.
  day.stop()
  play(:chalk(day.tick, room, @search.chalk.sign_after(@spell, room, sign)))
}

fn play(move: Move) {
  // This tab may not have heard of another's moves yet.
  catch_up()
  if @search.is_over() { return }

  links.forget()
  make_and_save(move)
  if @search.is_over() { replay.start_reveal() }
}

fn make_and_save(move: Move) {
  @search.make(@voyage, move)
  saves.note_played(@number)
  saves.write_search(@number, saved_text(@search))
  if saves.is_working {
    _ = @unsaved.swap_remove(@number)
  } else {
    @unsaved.get_or_insert(@number, []).push(move)
  }
}

pub fn judge_link(text: Str) -> Link {
  linking.judge_link(@voyage, @number, text, @search, is_saved: saves.holds(@number, @search))
}

// A link's search ended out of sight, if at all, so there's no reveal.
pub fn take_up(linked: Search) {
  // Saving a blank link would count as beginning a search.
  if linked == @search { return }

  make_and_save(:take_up(linked, @search.chalk))
  if @search.ending() is some(ending) { day.stop_at(ending.tick) }
}

// Takes up the search as the browser has it. If it ended out of sight, there's no reveal, and the
// clock stops at its ending.
pub fn catch_up() {
  was_over = @search.is_over()
  @search = resume(@voyage, saves.read_search(@number))
  for move in @unsaved.get(@number) else [] { @search.make(@voyage, move) }

  if not was_over and @search.ending() is some(ending) { day.stop_at(ending.tick) }
  if was_over and not @search.is_over() { replay.finish() }
}

live other_tabs = storage.watch(saves.search_prefix, on.outside_change: catch_up())

// A tab hears nothing while it's frozen, or kept for Back.
task wake {
  run while tab.visible

  catch_up()
}

pub fn start_next_voyage() {
  leave_for(@number % voyage_count + 1)
  router.step("?voyage={@number}")
}

fn leave_for(other: VoyageNumber) {
  @number = other
  @search = Search()
  @selected = none
  links.forget()
  replay.finish()
  day.run_from(day.opening_tick)
}

// Stops the clock just before the leftover next changes.
pub fn skip_to_shift() {
  day.stop_at(@shifts.first_where(tick => tick > day.tick) else @shifts[0])
}

fn number_in_address() -> VoyageNumber? {
  VoyageNumber.of(try (try router.query("voyage")).to_int())
}

// The search follows the "#", since that's never sent to the server, which would limit its size.
// The word comes first, so that a link is still known for one if it has lost all of that.
pub live link_query = "?search&voyage={@number}#{link_text(@number, @search)}"

task board {
  restart on @number

  catch_up()
  saves.note_played(@number)
  if router.query("search") is not none { links.open(router.fragment()) }

  // The address names only the voyage, so that a friend can be sent a fresh puzzle, and so that a
  // reload doesn't open the link again.
  router.replace("?voyage={@number}")
}

task follow_back_and_forward {
  restart on router.url

  if number_in_address() is some(named) and named != @number { leave_for(named) }
}
