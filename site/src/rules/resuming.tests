// On voyage 77 he's in the cargo hold at tick 130, and nowhere else. That tick's spell begins
// at 129.
import ./moves { Move, make }
import ./samples { alone_in }
import ./saved_texts { Saved }
import ./search { Opening }

test "what's saved is just what the player did" {
  voyage = Voyage(77)
  var search = Search()
  search.inspect(:promenade)
  search.open_locker(voyage, Opening { room: :galley, tick: 130 })
  missed = Saved { inspected: [:promenade], misses: [:galley] }
  expect saved_text(search) == missed.text()

  expect resume(voyage, missed.text_before_chalk()) == search
  search.open_locker(voyage, Opening { room: :cargo_hold, tick: 130 })
  expect resume(voyage, Saved { ..missed, capture: :cargo_hold }.text_before_chalk()) == search
}

test "chalk is saved under the first tick of its spell" {
  voyage = Voyage(77)
  var search = Search()
  search.inspect(:promenade)
  search.mark(voyage, 130, :galley, :cross)
  search.mark(voyage, 200, :bridge, :ring)
  text =
    Saved { inspected: [:promenade], crosses: [(129, :galley)], rings: [(129, :bridge)] }.text()
  expect saved_text(search) == text and resume(voyage, text) == search
}

test "a part that the text leaves out is blank" {
  (partial, whole) = each(
    (`{"misses":[{"room":"galley","tick":130}]}`, Saved { misses: [:galley] }),
    (`{"chalk":{"crosses":[[129,"galley"]]}}`, Saved { crosses: [(129, :galley)] }),
    (`{"chalk":{"rings":[[129,"galley"]]}}`, Saved { rings: [(129, :galley)] }),
  )

  expect saved_text(resume(Voyage(77), partial)) == whole.text()
}

test "a search that can't be read starts afresh" {
  good = Saved { inspected: [:promenade], misses: [:galley] }.text_before_chalk()
  text: Text = each(
    "",
    "nonsense",
    "[]",
    good.first_bytes(50),
    good.replace("galley", "ballroom"),
    good.replace("130", "288"),
  )

  expect resume(Voyage(77), text) == Search()
}

test "a search that couldn't have happened starts afresh" {
  forged = each(
    Saved { misses: [:galley, :library, :bridge, :pantry] },
    Saved { misses: [:galley, :library, :bridge], capture: :cargo_hold },
    Saved { misses: [:galley, :galley] },
    Saved { misses: [:cargo_hold] },
    Saved { capture: :galley },
    Saved { has_asked_cat: true },
    Saved { crosses: [(130, :galley)] },
    Saved { rings: [(130, :galley)] },
    Saved { crosses: [(129, :galley)], rings: [(129, :galley)] },
    Saved { rings: [(129, :galley), (129, :bridge)] },
  )

  // Even its one good move is dropped.
  saved = Saved { ..forged, inspected: [:promenade] }
  expect resume(Voyage(77), saved.text()) == Search()
  if saved.crosses.is_empty() and saved.rings.is_empty() {
    expect resume(Voyage(77), saved.text_before_chalk()) == Search()
  }
}

test "a search that's resumed after every move is the one that was played straight through" (
  moves: List<Move>,
) {
  voyage = alone_in(:galley)
  var straight = Search(), text = ""
  for move in moves {
    var resumed = resume(voyage, text)
    make(edit resumed, voyage, move)
    text = saved_text(resumed)
    make(edit straight, voyage, move)
  }

  expect resume(voyage, text) == straight
}
