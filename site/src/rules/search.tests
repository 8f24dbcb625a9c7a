import ./samples { alone_in }

// He never hides in the rudder room, and he's hiding until seven.
fn wrong(tick: Tick) -> Opening { Opening { room: :rudder_room, tick } }

fn right(voyage: Voyage) -> Opening { Opening { room: voyage.stowaway.room_at(0), tick: 0 } }

fn medals(search: Search, voyage: Voyage, par: Int) -> List<Medal> {
  Medal.all.filter(medal => search.has_earned(medal, voyage, par))
}

test "three wrong lockers end the search, and then the right one stays shut" {
  voyage = Voyage(1)
  var search = Search()
  for tick in 0..3 { search.open_locker(voyage, wrong(tick)) }
  search.open_locker(voyage, right(voyage))
  expect search.is_over() and search.capture is none and medals(search, voyage, 9).is_empty()
}

test "the same locker at the same moment costs one key" {
  var search = Search()
  for _ in 0..3 { search.open_locker(Voyage(1), wrong(0)) }
  expect search.keys_left() == 2
}

test "each medal is lost in its own way" {
  voyage = alone_in(:sail_loft)
  var clean = Search(), clumsy = Search(), helped = Search()
  for room in [Room.galley, :pantry, :galley] { clean.inspect(room) }
  clumsy.open_locker(voyage, wrong(0))
  helped.take_help(voyage)

  clean.open_locker(voyage, right(voyage))
  clumsy.open_locker(voyage, right(voyage))
  helped.open_locker(voyage, right(voyage))

  // He never leaves this locker, so there's no rest to get wrong.
  expect medals(clean, voyage, 2) == [Medal.within_par, :first_key, :unaided, :whole_day]
  expect medals(clean, voyage, 1) == [Medal.first_key, :unaided, :whole_day]
  expect medals(clumsy, voyage, 2) == [Medal.within_par, :unaided, :whole_day]
  expect medals(helped, voyage, 2) == [Medal.within_par, :first_key]
}

test "the cat doesn't come while he could be in several frames" {
  var search = Search()
  search.take_help(Voyage(1))
  expect not search.has_had_help
}

// With so few rooms and ticks, moves often repeat.
type Choice = Int where 0 <= it <= 2
type SmallMove = inspect(Choice) | ask_cat | open(room: Choice, tick: Choice)

const few_rooms: List<Room> = [:sail_loft, :galley, :bridge]

test "a search agrees with a plain tally, whatever order the moves come in" (
  moves: List<SmallMove>,
) {
  voyage = alone_in(few_rooms[0])
  var search = Search()
  var seen = [false, false, false]
  var tried = List<(Int, Int)>()
  var was_helped = false
  var is_caught = false
  for move in moves {
    is_on = not is_caught and tried.size < 3
    match move {
      :inspect(room) => {
        search.make(voyage, :inspect(few_rooms[room]))
        if is_on { seen[room] = true }
      }
      :ask_cat => {
        search.make(voyage, :ask_cat)
        if is_on { was_helped = true }
      }
      :open(room, tick) => {
        search.make(voyage, :open(Opening { room: few_rooms[room], tick }))
        if is_on and room == 0 { is_caught = true }
        if is_on and room != 0 and not tried.has((room, tick)) { tried.push((room, tick)) }
      }
    }

    inspections = seen.count(is_seen => is_seen)
    expect few_rooms.map(room => search.inspected.has(room)) == seen
    expect search.keys_left() == 3 - tried.size
    expect search.is_over() == (is_caught or tried.size == 3)
    expect Medal.all.map(medal => search.has_earned(medal, voyage, 1)) == [
      is_caught and inspections <= 1,
      is_caught and tried.is_empty(),
      is_caught and not was_helped,
      is_caught and not was_helped,
    ]
  }
}

// Voyage 77's rests that count, as their first and last ticks and his room.
const counted_rests: List<(Tick, Tick, Room)> = [
  (62, 94, :lookout), (106, 120, :galley), (129, 215, :cargo_hold), (227, 241, :promenade),
]

type Guess = blank | ringed | crossed | ringed_wrongly | ringed_too_early

test "the fourth star takes each of the four rests, by its ring or by the catch" {
  set_time_limit(120s)
  voyage = Voyage(77)
  guess = each(Guess.all)
  for (first, last, room) in counted_rests {
    var chalked = Search()
    for (_, other_last, other_room) in counted_rests.filter(other => other.0 != first) {
      chalked.mark(voyage, other_last, other_room, :ring)
    }

    match guess {
      :blank => {}
      :ringed => chalked.mark(voyage, first, room, :ring)
      :crossed => chalked.mark(voyage, first, room, :cross)
      :ringed_wrongly => chalked.mark(voyage, first, :bridge, :ring)
      :ringed_too_early => chalked.mark(voyage, first - 1, room, :ring)
    }

    expect medals(chalked, voyage, 9) == []
    for tick in 0..288 {
      var search = copy chalked
      search.open_locker(voyage, Opening { room: voyage.stowaway.room_at(tick), tick })
      expect search.has_earned(:whole_day, voyage, 9) == (guess == :ringed or first <= tick <= last)
    }
  }
}
