import ./samples { alone_in }
import ./search { Opening }
import ./ship { Room }

fn earned(search: Search, voyage: Voyage, par: Int) -> List<Star> {
  Star.all.filter(star => star.is_earned(voyage, search, par))
}

test "each star is lost in its own way" {
  voyage = alone_in(:sail_loft)
  (right, wrong) = (Opening { room: :sail_loft, tick: 0 }, Opening { room: :rudder_room, tick: 0 })
  var clean = Search(), clumsy = Search(), with_cat = Search()
  for room in [Room.galley, :pantry, :galley] { clean.inspect(room) }
  clumsy.open_locker(voyage, wrong)
  with_cat.ask_cat(voyage)

  clean.open_locker(voyage, right)
  clumsy.open_locker(voyage, right)
  with_cat.open_locker(voyage, right)

  // He never leaves this locker, so there's no rest to get wrong.
  expect earned(clean, voyage, 2) == [Star.within_par, :first_key, :without_cat, :whole_day]
  expect earned(clean, voyage, 1) == [Star.first_key, :without_cat, :whole_day]
  expect earned(clumsy, voyage, 2) == [Star.within_par, :without_cat, :whole_day]
  expect earned(with_cat, voyage, 2) == [Star.within_par, :first_key]
}

// Voyage 77's rests that count, as their first and last ticks and his room.
const counted_rests: List<(Tick, Tick, Room)> = [
  (62, 94, :lookout), (106, 120, :galley), (129, 215, :cargo_hold), (227, 241, :promenade),
]

type Guess = blank | ringed | crossed | ringed_wrongly | ringed_too_early

test "the fourth star takes each of the four rests, by its ring or by the catch" {
  set_time_limit(120s)
  voyage = Voyage(77)
  guess = each(Guess.all)
  for (first, last, room) in counted_rests {
    var chalked = Search()
    for (_, other_last, other_room) in counted_rests.filter(other => other.0 != first) {
      chalked.mark(voyage, other_last, other_room, :ring)
    }

    match guess {
      :blank => {}
      :ringed => chalked.mark(voyage, first, room, :ring)
      :crossed => chalked.mark(voyage, first, room, :cross)
      :ringed_wrongly => chalked.mark(voyage, first, :bridge, :ring)
      :ringed_too_early => chalked.mark(voyage, first - 1, room, :ring)
    }

    expect earned(chalked, voyage, 9) == []
    for tick in 0..288 {
      var search = copy chalked
      search.open_locker(voyage, Opening { room: voyage.stowaway.room_at(tick), tick })
      expect Star.whole_day.is_earned(voyage, search, 9)
        == (guess == :ringed or first <= tick <= last)
    }
  }
}
