// On voyage 77 he's in the cargo hold at tick 130, and nowhere else.
import ./moves { Move, make }
import ./samples { alone_in }
import ./search { Opening }

fn opening(room: Str) -> Text { "\{\"room\":\"{room}\",\"tick\":130}" }

fn text_of(misses: [Str], capture: Str? = none) -> Text {
  ending = if capture is some(room) { "\"capture\":{opening(room)}," } else { "" }
  listed = misses.map(opening).join(",")
  "\{\"inspected\":[\"promenade\"],\"misses\":[{listed}],{ending}\"has_had_help\":false}"
}

// The spell that has tick 130 begins at 129.
fn with_chalk(text: Str, crosses: Str = "", rings: Str = "") -> Text {
  text.replace("false}", `false,"chalk":{"crosses":[` + crosses + `],"rings":[` + rings + "]}}")
}

test "what's saved is just what the player did" {
  voyage = Voyage(77)
  var search = Search()
  search.inspect(:promenade)
  search.open_locker(voyage, Opening { room: :galley, tick: 130 })
  expect saved_text(search) == with_chalk(text_of(["galley"]))

  // Searches were saved like this before there was any chalk.
  expect resume(voyage, text_of(["galley"])) == search
  search.open_locker(voyage, Opening { room: :cargo_hold, tick: 130 })
  expect resume(voyage, text_of(["galley"], capture: "cargo_hold")) == search
}

test "chalk is saved under the first tick of its spell" {
  voyage = Voyage(77)
  var search = Search()
  search.inspect(:promenade)
  search.mark(voyage, 130, :galley, :cross)
  search.mark(voyage, 200, :bridge, :ring)
  text = with_chalk(text_of([]), crosses: `[129,"galley"]`, rings: `[129,"bridge"]`)
  expect saved_text(search) == text and resume(voyage, text) == search
}

test "a search that can't be read, or that couldn't have happened, starts afresh" {
  text: Text = each(
    "",
    "nonsense",
    "[]",
    text_of(["galley"]).first_bytes(50),
    text_of(["ballroom"]),
    text_of(["galley"]).replace("130", "288"),
    text_of(["galley", "library", "bridge", "pantry"]),
    text_of(["galley", "library", "bridge"], capture: "cargo_hold"),
    text_of(["galley", "galley"]),
    text_of(["cargo_hold"]),
    text_of([], capture: "galley"),
    text_of([]).replace("false", "true"),
    with_chalk(text_of([]), crosses: `[130,"galley"]`),
    with_chalk(text_of([]), rings: `[130,"galley"]`),
    with_chalk(text_of([]), crosses: `[129,"galley"]`, rings: `[129,"galley"]`),
    with_chalk(text_of([]), rings: `[129,"galley"],[129,"bridge"]`),
  )

  expect resume(Voyage(77), text) == Search()
}

test "a search that's resumed after every move is the one that was played straight through" (
  moves: List<Move>,
) {
  voyage = alone_in(:galley)
  var straight = Search(), text = ""
  for move in moves {
    var resumed = resume(voyage, text)
    make(edit resumed, voyage, move)
    text = saved_text(resumed)
    make(edit straight, voyage, move)
  }

  expect resume(voyage, text) == straight
}
