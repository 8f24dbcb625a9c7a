// The manifest: everyone and everything that's supposed to be aboard, and where they are now.
import fields
import extra/data_table
import ../rules/clock { time_text }
import ../rules/routine { Routine }
import ../scene/layout { middle_of }
import ../state/camera
import ../state/day
import ../state/game
import ../state/player
import ./sheet { Sheet }
import ./wording { activity_text }

data Line { name: Text, role: Text, kilograms: Int, room: Text, doing: Text }
Line is fields.Fields

fn line_for(routine: Routine) -> Line {
  Line {
    name: routine.entry.label(),
    role: match routine.entry {
      :person(person) => person.role
      :cargo(cargo) => "Care of {cargo.handler.full_name}"
    },
    kilograms: routine.entry.kilograms(),
    room: routine.track.room_at(day.tick).label,
    doing: activity_text(routine, day.tick),
  }
}

fn go_to(name: Str) {
  routine = game.routines.first_where(routine => routine.entry.label() == name) else return
  room = routine.track.room_at(day.tick)
  player.select(room)
  camera.look_at(middle_of(room))
}

pub view ManifestSheet(on.close) {
  live columns = [
    data_table.column("name", "Name"),
    data_table.column("role", "Listed as"),
    data_table.column("kilograms", "Kg", numeric: true),
    data_table.column("room", "Where"),
    data_table.column("doing", "Doing"),
  ]

  // One page holds every line. With `is_paged: false`, a column wouldn't grow to fit its words.
  live table = data_table.table(game.routines.map(line_for), line => line.name, @columns)

  <Sheet
    kind="manifest"
    label="Manifest"
    heading="The manifest at {time_text(day.tick)}"
    on.close={on.close()}
  >
    <p>
      "These weights are exact, and the diagram follows them from room to room. Choose a name to go there."
    </p>
    <data_table.Table table={@table} label="Passengers, crew and cargo" cards={false}>
      view cell(line, field) {
        if field == "name" {
          <button
            class="link"
            on.click={
              go_to(line.name)
              on.close()
            }
          >
            {line.name}
          </button>
        } else {
          "{@table.cell_text(line, field)}"
        }
      }
    </data_table.Table>
  </Sheet>
}
