// Everyone and everything on the manifest, going about the day.
import ../rules/clock { previous }
import ../rules/manifest { Entry, Person }
import ../rules/routine { Routine }
import ../state/day
import ../state/game
import ./figures { CargoFigure, PersonFigure, Sleeper }
import ./layout { Point, on_floor }
import ./motion { Stance, stance }

pub view Crowd() {
  // Cargo comes last in the manifest, and is drawn first so that it's behind its handler.
  for i, routine in game.routines.reversed() key i { <Traveler routine={routine}/> }
}

view Traveler(routine: Routine) {
  // This uses `is`, because in a page Stet 56 finds `== some(:asleep)` false even when it holds.
  live is_in_bed = routine.activity_at(day.tick) is some(:asleep)
    and routine.is_in(routine.track.room_at(day.tick), previous(day.tick))

  <g class="figure" data-name={routine.entry.label()}>
    match routine.entry {
      :person(person) if @is_in_bed => <g transform={bunk_of(person).translation()}>
        <Sleeper person={person}/>
      </g>
      :person(person) => <Standing stance={stance_of(routine, person)}>
        <PersonFigure person={person}/>
      </Standing>
      :cargo(cargo) => {
        <g transform={stance_of(routine, cargo.handler).at.translation()}>
          <g transform="translate(18)"><CargoFigure cargo={cargo}/></g>
        </g>
      }
    }
  </g>
}

pub view Standing(stance: Stance, children: view()) {
  <g transform={stance.at.translation()} class.walking={stance.is_walking}>
    <g transform={if stance.faces_left { "scale(-1 1)" }}>
      children()
    </g>
  </g>
}

fn stance_of(routine: Routine, person: Person) -> Stance {
  // Each person has their own place to stand, and the eight passengers' are evenly spread.
  spot = 16.0
    + F64(Int(person) * 3 % 8) * 14.0
    + if person.cabin == :crew_bunks { 7.0 } else { 0.0 }
  stance(routine.track, day.tick, day.phase, spot)
}

fn bunk_of(person: Person) -> Point {
  berth = Person.all[..Int(person)].count(other => other.cabin == person.cabin)
  floor = on_floor(person.cabin, x: F64(8 + berth % 2 * 60))
  Point { ..floor, y: floor.y - F64(berth / 2 * 28) }
}
