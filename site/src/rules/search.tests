import ./samples { alone_in }
import ./stars { Star }

// He never hides in the rudder room, and he's hiding until seven.
fn wrong(tick: Tick) -> Opening { Opening { room: :rudder_room, tick } }

fn right(voyage: Voyage) -> Opening { Opening { room: voyage.stowaway.room_at(0), tick: 0 } }

test "three wrong lockers end the search, and then the right one stays shut" {
  voyage = Voyage(1)
  var search = Search()
  for tick in 0..3 { search.open_locker(voyage, wrong(tick)) }
  search.open_locker(voyage, right(voyage))
  expect search.is_over() and search.capture is none
  expect not Star.all.any(star => star.is_earned(voyage, search, 9))
}

test "the same locker at the same moment costs one key" {
  var search = Search()
  for _ in 0..3 { search.open_locker(Voyage(1), wrong(0)) }
  expect search.keys_left() == 2
}

test "the cat doesn't come while he could be in several frames" {
  var search = Search()
  search.take_help(Voyage(1))
  expect not search.has_had_help
}

// With so few rooms and ticks, moves often repeat.
type Choice = Int where 0 <= it <= 2
type SmallMove = inspect(Choice) | ask_cat | open(room: Choice, tick: Choice)

const few_rooms: List<Room> = [:sail_loft, :galley, :bridge]

test "a search agrees with a plain tally, whatever order the moves come in" (
  moves: List<SmallMove>,
) {
  voyage = alone_in(few_rooms[0])
  var search = Search()
  var seen = [false, false, false]
  var tried = List<(Int, Int)>()
  var was_helped = false
  var is_caught = false
  for move in moves {
    is_on = not is_caught and tried.size < 3
    match move {
      :inspect(room) => {
        search.make(voyage, :inspect(few_rooms[room]))
        if is_on { seen[room] = true }
      }
      :ask_cat => {
        search.make(voyage, :ask_cat)
        if is_on { was_helped = true }
      }
      :open(room, tick) => {
        search.make(voyage, :open(Opening { room: few_rooms[room], tick }))
        if is_on and room == 0 { is_caught = true }
        if is_on and room != 0 and not tried.has((room, tick)) { tried.push((room, tick)) }
      }
    }

    inspections = seen.count(is_seen => is_seen)
    expect few_rooms.map(room => search.inspected.has(room)) == seen
    expect search.keys_left() == 3 - tried.size
    expect search.is_over() == (is_caught or tried.size == 3)
    expect Star.all.map(star => star.is_earned(voyage, search, 1)) == [
      is_caught and inspections <= 1,
      is_caught and tried.is_empty(),
      is_caught and not was_helped,
      is_caught and not was_helped,
    ]
  }
}
