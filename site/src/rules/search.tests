import ./stars { Star }

// He never hides in the rudder room, and he's hiding until seven.
fn wrong(tick: Tick) -> Opening { Opening { room: :rudder_room, tick } }

fn right(voyage: Voyage) -> Opening { Opening { room: voyage.stowaway.room_at(0), tick: 0 } }

test "three wrong lockers end the search, and then the right one stays shut" {
  voyage = Voyage(1)
  var search = Search()
  for tick in 0..3 { search.open_locker(voyage, wrong(tick)) }
  search.open_locker(voyage, right(voyage))
  expect search.is_over() and search.capture is none
  expect not Star.all.any(star => star.is_earned(voyage, search, 9))
}

test "the same locker at the same moment costs one key" {
  var search = Search()
  for _ in 0..3 { search.open_locker(Voyage(1), wrong(0)) }
  expect search.keys_left() == 2
}

test "the cat doesn't come while he could be in several frames" {
  var search = Search()
  search.ask_cat(Voyage(1))
  expect not search.has_asked_cat
}
