// Pins all that the rules make of each voyage. These tests run as native code, like the other tests
// of the rules, and test/same-in-javascript.sh runs them as the page's JavaScript, so the two
// have to agree. They also keep a link to a voyage meaning what it did when it was sent.
//
// If you mean to change the voyages, copy in the numbers that the native tests print.
import ./clock { all_ticks }
import ./deduction { par, suspects_by_tick }
import ./timetables { Activity }
import ./voyage { Voyage, voyage_count }

// The sums stay below 2^53, where JavaScript's numbers are exact and quick.
type Fingerprint { sum: Int = 0 }

fn Fingerprint.add(edit self, number: Int) {
  @sum = (@sum * 65_599 + number).floor_mod(2_147_483_647)
}

fn activity_code(activity: Activity?) -> Int {
  match activity {
    none => 0
    some(:asleep) => 1
    some(:walking_to(room)) => 2 + Int(room)
    some(:busy(doing)) => 100 + doing.size
  }
}

fn Fingerprint.add_voyage(edit self, voyage: Voyage) {
  for stores in voyage.stores {
    for kilograms in [stores.booked, stores.margin, stores.actual] { @add(kilograms) }
  }

  for routine in voyage.routines {
    for tick in all_ticks { @add(Int(routine.track.room_at(tick))) }
    for appointment in routine.appointments {
      @add(appointment.tick)
      @add(activity_code(appointment.activity))
    }
  }

  @add(voyage.stowaway.kilograms)
  @add(par(voyage))
  for tick, suspects in suspects_by_tick(voyage) {
    @add(Int(voyage.stowaway.room_at(tick)))
    @add(Int(voyage.stowaway.poses[tick]))
    for room in suspects { @add(Int(room)) }
  }
}

fn fingerprint(first: Int, last: Int) -> Int {
  var print = Fingerprint {}
  for number in first..=last { print.add_voyage(Voyage(number)) }
  print.sum
}

// These are separate so that they run side by side.
test "voyages 1 to 250 are as they were" {
  set_time_limit(300s)
  expect fingerprint(1, 250) == 1_648_201_968
}

test "voyages 251 to 500 are as they were" {
  set_time_limit(300s)
  expect fingerprint(251, 500) == 1_854_693_563
}

test "voyages 501 to 750 are as they were" {
  set_time_limit(300s)
  expect fingerprint(501, 750) == 1_453_495_596
}

test "voyages 751 to the last are as they were" {
  set_time_limit(300s)
  expect fingerprint(751, voyage_count) == 1_133_570_025
}
