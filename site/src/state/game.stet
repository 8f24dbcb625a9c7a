// The voyage that's being played, and how the search is going.
import router
import ../rules/balance { known_loads, take_reading }
import ../rules/clock { all_ticks }
import ../rules/deduction
import ../rules/disclosure { KnownStores }
import ../rules/search { Opening, Search }
import ../rules/ship { Room }
import ../rules/voyage { Voyage, VoyageNumber, voyage_count }
import ./day
import ./replay

pub var number = number_in_address() else (1 + Random.below(voyage_count))
pub var search = Search()
pub var selected: Room? = none

// This is private, so that no view can give him away. They get it only once it's revealed.
live voyage = Voyage(@number)

pub live revealed = disclosure.revealed(@voyage, @search)
pub live routines = @voyage.routines
pub live par = deduction.par(@voyage)
pub live loads = known_loads(@voyage, @search.inspected, day.tick)
pub live reading = take_reading(@voyage, @search.inspected, day.tick)
pub live frames = @reading.frames()
pub live is_sharp = deduction.is_sharp(@voyage, @search.inspected)
pub live shifts = all_ticks.filter(tick => disclosure.shifts_after(@voyage, tick))

// The rooms that the cat marks. She only comes out once she's been asked.
live suspects_by_tick = deduction.suspects_by_tick(@voyage)

pub live cat_marks: List<Room> = if @search.has_had_help and not @search.is_over() {
  @suspects_by_tick[day.tick]
} else {
  []
}

pub fn stores_in(room: Room) -> KnownStores { disclosure.known_stores(@voyage, @search, room) }

pub fn has_found_crumbs(room: Room) -> Bool { disclosure.has_found_crumbs(@voyage, @search, room) }

pub fn select(room: Room) { @selected = room }

pub fn inspect(room: Room) { @search.inspect(room) }

pub fn ask_cat() { @search.take_help(@voyage) }

pub fn open_locker(room: Room) {
  day.stop()
  @search.open_locker(@voyage, Opening { room, tick: day.tick })
}

pub fn start_next_voyage() {
  @number = @number % voyage_count + 1
  @search = Search()
  @selected = none
  replay.finish()
  day.run_from(day.opening_tick)
}

// Stops the clock just before the leftover next changes.
pub fn skip_to_shift() {
  day.stop_at(@shifts.first_where(tick => tick > day.tick) else @shifts[0])
}

fn number_in_address() -> VoyageNumber? {
  VoyageNumber.of(try (try router.query("voyage")).to_int())
}

// The address names the voyage, so that it can be sent to a friend.
task keep_address {
  restart on @number

  router.replace("?voyage={@number}")
}
