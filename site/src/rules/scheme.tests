// Knowing the earlier voyages mustn't tell a player where he is.
import ./search { Opening, Search }
import ./voyage { Voyage, voyage_count }

const most_lucky_voyages = 200

test "a blind guess at a likely locker catches him on 200 voyages at most" {
  set_time_limit(600s)
  guesses = [
    Opening { room: :rose_cabin, tick: tick_at(14, minute: 50) },
    Opening { room: :officers_cabin, tick: tick_at(18, minute: 30) },
    Opening { room: :observatory, tick: tick_at(10) },
    Opening { room: :laundry, tick: tick_at(6) },
  ]

  var catches = List.filled(guesses.size, 0)
  for number in 1..=voyage_count {
    voyage = Voyage(number)
    for i, guess in guesses {
      var search = Search()
      search.open_locker(voyage, guess)
      if search.capture is not none { catches[i] += 1 }
    }
  }

  expect catches.filter(count => count > most_lucky_voyages) == []
}
