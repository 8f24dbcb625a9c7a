import ./search { Move, Opening }
import ./voyage { Voyage, voyage_count }

fn after(moves: [Move]) -> Search {
  voyage = Voyage(77)
  var search = Search()
  for move in moves { search.make(voyage, move) }
  search
}

fn half_done() -> Search {
  after([
    :inspect(:promenade),
    :open(Opening { room: :library, tick: 130 }),
    :chalk(108, :galley, :ring),
    :chalk(130, :rose_cabin, :cross),
  ])
}

test "a link reads back as the search that it was made from" (moves: List<Move>) {
  set_time_limit(120s)
  search = after(moves)
  text = link_text(77, search)
  expect read_link(77, text) == search
  expect text.bytes.all(byte => byte is 'a'..='z' | 'A'..='Z' | '0'..='9' | '-' | '_' | '.')
}

test "a link that's cut short anywhere, or has any character dropped or changed, isn't read" {
  text = link_text(77, half_done())
  for at in 0..text.size {
    (before, rest) = (text.first_bytes(at), text.bytes[at + 1..].utf8_lossy())
    expect read_link(77, before) is none and read_link(77, before + rest) is none
    for other in ["A", "x", "7", "."] {
      changed = before + other + rest
      expect (read_link(77, changed) is none) == (changed != text)
    }
  }
}

test "a link is read on its own voyage alone" {
  text = link_text(77, Search())
  for number in 1..=voyage_count { expect (read_link(number, text) is none) == (number != 77) }
}

test "a good seal doesn't make nonsense into a search" {
  twice = `{"misses":[{"room":"galley","tick":0},{"room":"galley","tick":0}]}`
  body = each("", "*", codec.base64_url("[]"), codec.base64_url([255]), codec.base64_url(twice))
  expect read_link(77, sealed(77, body)) is none
}

// Links that have been sent have to go on opening. This one was made by Python's base64 and zlib.
test "a link holds the saved text and its seal, and nothing else" {
  text = "eyJpbnNwZWN0ZWQiOlsicHJvbWVuYWRlIl0sIm1pc3NlcyI6W3sicm9vbSI6ImxpYnJhcnkiLCJ0aWNr"
    + "IjoxMzB9XSwiaGFzX2hhZF9oZWxwIjpmYWxzZSwiY2hhbGsiOnsiY3Jvc3NlcyI6W1sxMjksInJvc2Vf"
    + "Y2FiaW4iXV0sInJpbmdzIjpbWzEwNiwiZ2FsbGV5Il1dfX0.77.1369699537"
  expect link_text(77, half_done()) == text and read_link(77, text) == half_done()
}
