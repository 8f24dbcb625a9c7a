// He never hides in the rudder room, and he's hiding until seven.
fn wrong(tick: Tick) -> Opening { Opening { room: :rudder_room, tick } }

fn right(voyage: Voyage) -> Opening { Opening { room: voyage.stowaway.room_at(0), tick: 0 } }

fn medals(search: Search, par: Int) -> List<Medal> {
  Medal.all.filter(medal => search.has_earned(medal, par))
}

test "three wrong lockers end the search, and then the right one stays shut" {
  voyage = Voyage(1)
  var search = Search()
  for tick in 0..3 { search.open_locker(voyage, wrong(tick)) }
  search.open_locker(voyage, right(voyage))
  expect search.is_over() and search.capture is none and medals(search, 9).is_empty()
}

test "the same locker at the same moment costs one key" {
  var search = Search()
  for _ in 0..3 { search.open_locker(Voyage(1), wrong(0)) }
  expect search.keys_left() == 2
}

test "each medal is lost in its own way" {
  voyage = Voyage(1)
  var clean = Search(), clumsy = Search(), helped = Search()
  for room in [Room.galley, :pantry, :galley] { clean.inspect(room) }
  clumsy.open_locker(voyage, wrong(0))
  helped.take_help()

  clean.open_locker(voyage, right(voyage))
  clumsy.open_locker(voyage, right(voyage))
  helped.open_locker(voyage, right(voyage))
  expect medals(clean, 2) == [Medal.within_par, :first_key, :unaided]
  expect medals(clean, 1) == [Medal.first_key, :unaided]
  expect medals(clumsy, 2) == [Medal.within_par, :unaided]
  expect medals(helped, 2) == [Medal.within_par, :first_key]
}
