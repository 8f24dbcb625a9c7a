// The page makes its voyages in JavaScript, and the tests of the rules make theirs in native code.
// Here `Voyage(number)` is the native one, and the page has to agree with it. The figures are
// worked out afresh, without balance.stet.
import test_tabs { BrowserTab, css }
import ./helpers/answers { rooms_without_people }
import ./helpers/readings { dark_rooms, figures, verdict }
import ./helpers/steps { inspect, open_locker, open_voyage, wind_to }
import ./panels/lore { errand_in }
import ./panels/wording { frames_text, place_text, signed }
import ./rules/clock { Tick, all_ticks, next, time_text, wrap }
import ./rules/deduction { par }
import ./rules/diary { chapters, closest_call }
import ./rules/ship { Frame, Room }
import ./rules/voyage { Voyage, voyage_count }

with test_tabs

fn meters_to(frame: Int) -> Int { 10 * frame - 55 }

fn expect_reckoning(tab: BrowserTab, voyage: Voyage, inspected: [Room], tick: Tick) {
  him = voyage.stowaway
  var weights = List<Text>()
  var balance: Int = him.kilograms * meters_to(him.room_at(tick).frame), known = 0, doubt = 0
  for stores in voyage.stores {
    present = voyage.routines.filter(routine => routine.track.room_at(tick) == stores.room)
    visiting = present.sum(routine => routine.entry.kilograms())
    meters = meters_to(stores.room.frame)
    balance += (stores.actual + visiting) * meters
    if inspected.has(stores.room) {
      weights.push("{stores.actual + visiting} kg")
      known += (stores.actual + visiting) * meters
    } else {
      weights.push("{stores.booked + visiting} ±{stores.margin}")
      known += (stores.booked + visiting) * meters
      doubt += stores.margin * meters.abs()
    }
  }

  leftover = balance - known
  nearest_meter = (2 * leftover.abs() + him.kilograms) / (2 * him.kilograms)
  expect tab.texts(css(".weight")) == weights
  expect figures(tab) == [
    "{signed(balance)} kg·m",
    "{signed(known)} kg·m",
    "{signed(leftover)} kg·m",
    place_text(if leftover < 0 { -nearest_meter } else { nearest_meter }),
    "{doubt.ceil_div(him.kilograms)} m",
  ]

  every_frame: List<Frame> = [1, 2, 3, 4, 5, 6, 7, 8, 9, 10]
  frames = every_frame.filter(frame => (leftover - him.kilograms * meters_to(frame)).abs() <= doubt)
  expect verdict(tab) == "He's in {frames_text(frames)}"
}

fn diary_of(voyage: Voyage) -> List<Text> {
  chapters(voyage).map(chapter => {
    room = chapter.room.label.lower_ascii()
    deed = match (chapter.pose, closest_call(voyage, chapter)) {
      (:sneaking, _) => "Tiptoes to the {room}"
      (:on_errand, _) => "{errand_in(chapter.room)}"
      (:hiding, some(person)) => "Hides in the {room} locker, a step away from {person.full_name}"
      (:hiding, none) => "Dozes in the {room} locker"
    }

    "{time_text(chapter.first)} {deed}."
  })
}

fn expect_clues(tab: BrowserTab, voyage: Voyage, tick: Tick) {
  him = voyage.stowaway
  expect tab.has_text(css(".advice"), "his {him.kilograms} kg")
  expect dark_rooms(tab) == rooms_without_people(voyage, tick)
  expect tab.count(css(".red-mark"))
    == all_ticks.count(now => him.room_at(now).frame != him.room_at(next(now)).frame)
}

// This takes minutes, so it's cut into runs.
const voyages_per_run = 111

test "the page's 999 voyages have the figures of the ones that the rules are tested on" {
  set_time_limit(600s)
  first = 1 + voyages_per_run * each(0..voyage_count / voyages_per_run)
  tab = open_voyage(first)
  for number in first..first + voyages_per_run {
    // Between them, the voyages are read at every time of day.
    (voyage, tick) = (Voyage(number), wrap(number))
    wind_to(tab, tick)
    expect tab.texts(css(".score > span"))[..2]
      == ["Voyage {number}", "0 inspected, par {par(voyage)}"]
    expect_reckoning(tab, voyage, [], tick)
    expect_clues(tab, voyage, tick)
    tab.click("New voyage")
  }
}

expect voyage_count % voyages_per_run == 0

test "a voyage that's played to the end has the same stores, lockers and diary too" {
  set_time_limit(120s)
  number = each(2, 77, 250, 418, 640, 999)
  (tab, voyage, tick) = (open_voyage(number), Voyage(number), wrap(number))
  wind_to(tab, tick)
  doubtful = voyage.stores.filter(stores => stores.margin >= 20).map(stores => stores.room)
  inspect(tab, doubtful.map(room => room.label))
  expect_reckoning(tab, voyage, doubtful, tick)

  open_locker(tab, voyage.stowaway.room_at(tick).label)
  expect tab.texts(css(".outcome h2")) == ["Found him!"]
  expect tab.texts(css("#diary button")) == diary_of(voyage)
}
