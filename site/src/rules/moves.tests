import ./samples { alone_in }
import ./stars { Star }

// With so few rooms and ticks, moves often repeat.
type Choice = Int where 0 <= it <= 2
type SmallMove = inspect(Choice) | ask_cat | open(room: Choice, tick: Choice)

const few_rooms: List<Room> = [:sail_loft, :galley, :bridge]

test "a search agrees with a plain tally, whatever order the moves come in" (
  moves: List<SmallMove>,
) {
  voyage = alone_in(few_rooms[0])
  var search = Search()
  var seen = [false, false, false]
  var tried = List<(Int, Int)>()
  var has_cat = false
  var is_caught = false
  for move in moves {
    is_on = not is_caught and tried.size < 3
    match move {
      :inspect(room) => {
        make(edit search, voyage, :inspect(few_rooms[room]))
        if is_on { seen[room] = true }
      }
      :ask_cat => {
        make(edit search, voyage, :ask_cat)
        if is_on { has_cat = true }
      }
      :open(room, tick) => {
        make(edit search, voyage, :open(Opening { room: few_rooms[room], tick }))
        if is_on and room == 0 { is_caught = true }
        if is_on and room != 0 and not tried.has((room, tick)) { tried.push((room, tick)) }
      }
    }

    inspections = seen.count(is_seen => is_seen)
    expect few_rooms.map(room => search.inspected.has(room)) == seen
    expect search.keys_left() == 3 - tried.size
    expect search.is_over() == (is_caught or tried.size == 3)
    expect Star.all.map(star => star.is_earned(voyage, search, 1)) == [
      is_caught and inspections <= 1,
      is_caught and tried.is_empty(),
      is_caught and not has_cat,
      is_caught and not has_cat,
    ]
  }
}
