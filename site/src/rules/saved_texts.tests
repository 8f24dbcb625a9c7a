// Writes a search as a browser holds it, for the tests of the rules and of the page. It doesn't
// call `saved_text`, which it's compared with, and it will write a search that couldn't have
// happened.
import ./clock { Tick }
import ./ship { Room }

// Each locker is opened at tick 130, or 16:50. Each mark has the first tick of its spell.
pub data Saved {
  inspected: List<Room> = [],
  misses: List<Room> = [],
  capture: Room? = none,
  has_asked_cat: Bool = false,
  crosses: List<(Tick, Room)> = [],
  rings: List<(Tick, Room)> = [],
}

pub fn Saved.text(self) -> Text {
  chalk = `{"crosses":` + marks_text(@crosses) + `,"rings":` + marks_text(@rings) + "}"
  "\{{@moves_text()},\"chalk\":{chalk}}"
}

// The page wrote this form before it had chalk.
pub fn Saved.text_before_chalk(self) -> Text { "\{{@moves_text()}}" }

fn Saved.moves_text(self) -> Text {
  var fields: List<Text> = [
    `"inspected":` + list_text(@inspected.map(quoted)),
    `"misses":` + list_text(@misses.map(opening_text)),
  ]
  if @capture is some(room) { fields.push(`"capture":` + opening_text(room)) }
  fields.push(`"has_had_help":` + "{@has_asked_cat}")
  fields.join(",")
}

fn quoted(room: Room) -> Text { "\"{room.name}\"" }

fn opening_text(room: Room) -> Text { `{"room":` + quoted(room) + `,"tick":130}` }

fn marks_text(marks: [(Tick, Room)]) -> Text {
  list_text(marks.map(((first, room)) => "[{first},{quoted(room)}]"))
}

fn list_text(items: [Text]) -> Text { "[{items.join(",")}]" }
