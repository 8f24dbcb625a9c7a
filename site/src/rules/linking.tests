import ./chalk { Sign }
import ./moves { Move, make }
import ./samples { alone_in }
import ./saved_texts { Saved }
import ./search { Opening }
import ./ship { Room }
import ./spells { Spell }
import ./voyage { voyage_count }

fn after(moves: [Move]) -> Search {
  voyage = Voyage(77)
  var search = Search()
  for move in moves { make(edit search, voyage, move) }
  search
}

fn half_done() -> Search {
  after([
    :inspect(:promenade),
    :open(Opening { room: :library, tick: 130 }),
    :chalk(108, :galley, :ring),
    :chalk(130, :rose_cabin, :cross),
  ])
}

test "a link reads back as the search that it was made from" (moves: List<Move>) {
  set_time_limit(120s)
  search = after(moves)
  text = link_text(77, search)
  expect read_link(77, text) == search
  expect text.bytes.all(byte => byte is 'a'..='z' | 'A'..='Z' | '0'..='9' | '-' | '_' | '.')
}

test "a link that's cut short anywhere, or has any character dropped or changed, isn't read" {
  text = link_text(77, half_done())
  for at in 0..text.size {
    (before, rest) = (text.first_bytes(at), text.bytes[at + 1..].utf8_lossy())
    expect read_link(77, before) is none and read_link(77, before + rest) is none
    for other in ["A", "x", "7", "."] {
      changed = before + other + rest
      expect (read_link(77, changed) is none) == (changed != text)
    }
  }
}

test "a link is read on its own voyage alone" {
  text = link_text(77, Search())
  for number in 1..=voyage_count { expect (read_link(number, text) is none) == (number != 77) }
}

test "a good seal doesn't make nonsense into a search" {
  twice = Saved { misses: [:galley, :galley] }.text()
  body = each("", "*", codec.base64_url("[]"), codec.base64_url([255]), codec.base64_url(twice))
  expect read_link(77, sealed(77, body)) is none
}

// Links that have been sent have to go on opening. This one was made by Python's base64 and zlib.
test "a link holds the saved text and its seal, and nothing else" {
  text = "eyJpbnNwZWN0ZWQiOlsicHJvbWVuYWRlIl0sIm1pc3NlcyI6W3sicm9vbSI6ImxpYnJhcnkiLCJ0aWNr"
    + "IjoxMzB9XSwiaGFzX2hhZF9oZWxwIjpmYWxzZSwiY2hhbGsiOnsiY3Jvc3NlcyI6W1sxMjksInJvc2Vf"
    + "Y2FiaW4iXV0sInJpbmdzIjpbWzEwNiwiZ2FsbGV5Il1dfX0.77.1369699537"
  expect link_text(77, half_done()) == text and read_link(77, text) == half_done()
}

test "a link to a search that couldn't have happened isn't read, or taken up" {
  (voyage, elsewhere) = (Voyage(77), alone_in(:galley))
  var forged = Search(), own = Search()
  make(
    edit forged,
    elsewhere,
    each(
      Move.ask_cat,
      :open(Opening { room: :galley, tick: 130 }),
      :open(Opening { room: :cargo_hold, tick: 130 }),
      :chalk(0, :bridge, :ring),
    ),
  )

  expect judge_link(voyage, 77, link_text(77, forged), own) == :refused(:unreadable)
  make(edit own, voyage, :take_up(forged, own.chalk))
  expect own == Search()
}

// A deed is a move that can't be undone. On this ship he's in the galley, and the cat always comes.
const deeds: List<Move> = [
  :inspect(:pantry),
  :inspect(:bridge),
  :ask_cat,
  :open(Opening { room: :library, tick: 0 }),
  :open(Opening { room: :library, tick: 1 }),
  :open(Opening { room: :bridge, tick: 0 }),
  :open(Opening { room: :galley, tick: 0 }),
]

// Every search that makes some of those, in that order, with those that came before its end.
fn small_searches(voyage: Voyage) -> List<(Search, List<Int>)> {
  var searches: List<(Search, List<Int>)> = [(Search(), [])]
  for i, deed in deeds {
    for (earlier, done) in copy searches {
      var search = earlier
      make(edit search, voyage, deed)
      if not earlier.is_over() { searches.push((search, done + [i])) }
    }
  }

  searches
}

// What these deeds cost someone who hasn't made them.
fn cost_of_deeds(added: [Int], ends_search: Bool) -> Cost {
  Cost {
    inspections: added.count(deed => deed is 0 | 1),
    keys: added.count(deed => deed is 3 | 4 | 5),
    asks_cat: added.has(2),
    ends_search,
  }
}

test "a link needs all that was done here, asks about all that it adds, and an ending stays" {
  set_time_limit(120s)
  voyage = alone_in(:galley)
  searches = small_searches(voyage)
  for (linked, done_there) in searches {
    text = link_text(1, linked)
    for (own, done_here) in searches {
      is_allowed = done_here.all(deed => done_there.has(deed))
        and (not own.is_over() or done_here == done_there)
      added = done_there.filter(deed => not done_here.has(deed))
      expect judge_link(voyage, 1, text, own)
        == if not is_allowed {
          :refused(:lacks_moves)
        } else if done_here.is_empty() or added.is_empty() {
          :welcome(linked)
        } else {
          :costly(linked, cost_of_deeds(added, linked.is_over()))
        }

      var search = copy own
      make(edit search, voyage, :take_up(linked, own.chalk))
      expect search == if is_allowed { linked } else { own }
    }
  }
}

test "a link lacks chalk if any mark made here is missing from it, changed, or in another spell" {
  (voyage, linked) = (Voyage(77), half_done())
  (mark, is_in_link) = each(
    (Move.chalk(120, :galley, :ring), true),
    (Move.chalk(200, :rose_cabin, :cross), true),
    (Move.chalk(120, :galley, :cross), false),
    (Move.chalk(120, :workshop, :ring), false),
    (Move.chalk(200, :rose_cabin, :ring), false),
    (Move.chalk(200, :galley, :ring), false),
    (Move.chalk(0, :rose_cabin, :cross), false),
  )

  own = after([:inspect(:promenade), :open(Opening { room: :library, tick: 130 }), mark])
  expect judge_link(voyage, 77, link_text(77, linked), own)
    == if is_in_link { :welcome(linked) } else { :costly(linked, Cost { lost_chalk: own.chalk }) }
}

// On this ship the day is one spell. The rooms are few, so that the marks often clash.
type Mark = cross | ring | rub_out
type Place = Int where 0 <= it <= 2

const places: List<Room> = [:galley, :pantry, :bridge]

fn chalked(voyage: Voyage, take search: Search, marks: [(Place, Mark)]) -> Search {
  for (place, mark) in marks {
    search.mark(voyage, 0, places[place], Sign.from_name(mark.name))
  }

  search
}

test "a link that's taken up again keeps what was chalked since, and brings what there's room for" (
  before: List<(Place, Mark)>,
  there: List<(Place, Mark)>,
  since: List<(Place, Mark)>,
) {
  (voyage, day) = (alone_in(:galley), Spell { first: 0, last: 287 })
  (seen, linked) = (chalked(voyage, Search(), before), chalked(voyage, Search(), there))
  saved = chalked(voyage, seen, since)
  var search = copy saved
  make(edit search, voyage, :take_up(linked, seen.chalk))

  // Plainly: the link comes first, and then each room that the other tab changed.
  var plain = copy linked
  for room in places {
    (was, now) = (seen.chalk.sign_in(day, room), saved.chalk.sign_in(day, room))
    is_rubbed_out = now is none and plain.chalk.sign_in(day, room) == was
    if now != was and (now is not none or is_rubbed_out) { plain.mark(voyage, 0, room, now) }
  }

  expect search == plain
}
