import ./clock { tick_at }
import ./deduction { is_sharp, par, suspects_by_tick }
import ./samples { carrying, hiding_in, visiting }
import ./search { Opening }
import ./ship { rooms_in }
import ./stowaway { Stowaway }

fn voyage_of(stowaway: Stowaway) -> Voyage { carrying(stowaway) else panic("he'd be seen") }

// The clues that `figures_hide_his_deck` doesn't cover.
fn expect_same_clues(one: Voyage, other: Voyage) {
  expect par(one) == par(other)
  expect suspects_by_tick(one) == suspects_by_tick(other)
  for count in 0..=Room.all.size {
    inspected = Set.of(Room.all[..count])
    expect is_sharp(one, inspected) == is_sharp(other, inspected)
  }
}

test "par and the cat can't tell which deck he's on, if he never moves" {
  rooms = rooms_in(each(2, 5, 9))
  for room in rooms[1..] {
    expect_same_clues(voyage_of(hiding_in(rooms[0])), voyage_of(hiding_in(room)))
  }
}

// On one deck or another, he goes next door at half past four, when both rooms are dark.
fn night_walks() -> (Voyage, Voyage) {
  tick = tick_at(4, minute: 30)
  (
    voyage_of(visiting(:pigeon_loft, :observatory, tick)),
    voyage_of(visiting(:music_room, :palm_court, tick)),
  )
}

test "nor can they if the way was clear on both decks" {
  (above, below) = night_walks()
  expect_same_clues(above, below)
  expect all_ticks.filter(tick => has_red_mark_after(above, tick))
    == [tick_at(4, minute: 25), tick_at(4, minute: 30)]

  // The blue cabin's people are asleep, so she does rule that out.
  expect suspects_by_tick(above)[0] == [Room.pigeon_loft, :music_room, :wireless_room]
}

test "crumbs show only in a locker that he uses, and that has been opened" {
  voyage = Voyage(1)
  var search = Search()
  expect Room.all.all(room => not has_found_crumbs(voyage, search, room))

  // He hides in the laundry later on, and only passes through the pantry.
  for room in [Room.laundry, :pantry] { search.open_locker(voyage, Opening { room, tick: 0 }) }
  expect Room.all.filter(room => has_found_crumbs(voyage, search, room)) == [Room.laundry]
}

test "a ring in his room is saved and noted like a wrong one, until the search ends" {
  (above, below) = night_walks()
  var right = Search(), wrong = Search()
  right.mark(above, 0, :pigeon_loft, :ring)
  wrong.mark(below, 0, :pigeon_loft, :ring)
  expect right == wrong and notes(above, right) == notes(below, wrong)

  for tick in 0..3 { right.open_locker(above, Opening { room: :bridge, tick }) }
  expect notes(above, right) != notes(below, right)
}
