import ./moves { make }
import ./resuming { resume, saved_text }
import ./search { Opening, Search }
import ./spells { red_marks_of, spell_at }
import ./voyage { Voyage }

// On voyage 77 these are 16:40, 16:45, 23:55, 04:00 and 06:00, and each is numbered by its spell.
const moments: List<(Tick, Int)> = [(128, 0), (129, 1), (215, 1), (264, 2), (0, 2)]
const few_rooms: List<Room> = [:rose_cabin, :cargo_hold, :bridge]

type Moment = Int where 0 <= it <= 4
type Choice = Int where 0 <= it <= 2
data Stroke { moment: Moment, room: Choice, sign: Sign }

test "chalk agrees with a plain list of marks, though it's saved and read after each one" (
  strokes: List<Stroke>,
) {
  set_time_limit(120s)
  voyage = Voyage(77)
  red_marks = red_marks_of(voyage)
  var search = Search()
  var marks = List<(Int, Int, Sign)>()
  for stroke in strokes {
    ((tick, spell), room) = (moments[stroke.moment], few_rooms[stroke.room])
    sign = search.chalk.sign_after(spell_at(red_marks, tick), room, stroke.sign)
    make(edit search, voyage, :chalk(tick, room, sign))
    search = resume(voyage, saved_text(search))

    is_repeat = marks.has((spell, stroke.room, stroke.sign))
    marks.retain(mark => mark.0 != spell or mark.1 != stroke.room)
    if not is_repeat {
      if stroke.sign == :ring { marks.retain(mark => mark.0 != spell or mark.2 != :ring) }
      marks.push((spell, stroke.room, stroke.sign))
    }

    for (any_tick, any_spell) in moments {
      for i, any_room in few_rooms {
        expect search.chalk.sign_in(spell_at(red_marks, any_tick), any_room)
          == marks.first_where(mark => mark.0 == any_spell and mark.1 == i).map(mark => mark.2)
      }
    }
  }

  expect search.keys_left() == 3 and search.inspected.size == 0 and not search.has_asked_cat
}

test "the chalk can't be changed once the search is won or lost" {
  voyage = Voyage(77)
  var search = Search()
  make(edit search, voyage, :chalk(130, :bridge, :ring))
  rooms: List<Room> = each([Room.cargo_hold], [Room.library, :galley, :workshop])
  for room in rooms {
    make(edit search, voyage, :open(Opening { room, tick: 130 }))
  }

  ended = search
  make(edit search, voyage, :chalk(130, :bridge, each(none, some(Sign.cross))))
  expect search == ended and search.chalk != Chalk()
}
