// The notebook: his five rests, the room that's ringed in each, and in the end, the truth.
import fields
import extra/data_table
import ../rules/clock { Tick }
import ../rules/notebook { Note, Verdict }
import ../state/day
import ../state/game
import ./copy_link { CopyLink }
import ./sheet { Sheet }
import ./wording { hours_text }

data Line { start: Tick, hours: Text, ringed: Text, room: Text, verdict: Text }
Line is fields.Fields

table verdict_text(verdict: Verdict) -> Str {
  :right => "Right"
  :wrong => "Wrong"
  :blank => "Blank"
}

fn line_for(note: Note) -> Line {
  Line {
    start: note.rest.first,
    hours: hours_text(note.rest),
    ringed: note.ringed?.label else "No ring",
    room: note.answer?.room.label else "",
    verdict: if note.answer is some(answer) { verdict_text(answer.verdict) } else { "" },
  }
}

const search_columns: List<(Str, Str)> = [("hours", "Rest"), ("ringed", "Your ring")]
const answer_columns: List<(Str, Str)> = [("room", "His room"), ("verdict", "Result")]

pub view NotebookSheet(on.close) {
  live shown = if game.search.is_over() { search_columns + answer_columns } else { search_columns }
  live columns = @shown.map(((field, label)) => data_table.column(field, label, sortable: false))
  live table = data_table.table(game.notes.map(line_for), line => line.hours, @columns)

  <Sheet kind="notebook" label="Notebook" heading="Your notebook" on.close={on.close()}>
    <p>
      "Five times a day he rests in one room for an hour or more. Choose a rest to stop the clock at its start."
    </p>
    <data_table.Table table={@table} label="His rests" cards={false}>
      view cell(line, field) {
        if field == "hours" {
          <button
            class="link"
            on.click={
              day.stop_at(line.start)
              on.close()
            }
          >
            {line.hours}
          </button>
        } else {
          "{@table.cell_text(line, field)}"
        }
      }
    </data_table.Table>
    <p>
      <b>"The fourth star, “His whole day”, "</b>
      "is for catching him without the cat, with the right room ringed in each of the last four rests. "
      "The one through 06:00 can't always be worked out, so it doesn't count. "
      "The rest that you catch him in is right, whatever is chalked in it."
    </p>
    <p>
      <b>"Ring your rooms before you open his locker, "</b>
      "since the chalk can't be changed after that."
    </p>
    <CopyLink/>
  </Sheet>
}
