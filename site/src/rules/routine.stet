// The daily round of everyone and everything on the manifest.
import random { Rng }
import ./clock { Tick, ticks_per_day }
import ./manifest { Cargo, Entry, Person }
import ./ship { Room }
import ./timetables { Activity, Appointment, timetable }
import ./track { Track }

const most_ticks_late = 6

// Cargo has no appointments of its own.
pub data Routine { entry: Entry, track: Track, appointments: List<Appointment> = [] }

pub fn Routine.is_in(self, room: Room, tick: Tick) -> Bool { @track.room_at(tick) == room }

// This is none for cargo.
pub fn Routine.activity_at(self, tick: Tick) -> Activity? {
  appointment = try appointment_at(@appointments, tick)
  if @is_in(appointment.room, tick) { appointment.activity } else { :walking_to(appointment.room) }
}

fn appointment_at(appointments: [Appointment], tick: Tick) -> Appointment? {
  appointments.last_where(appointment => appointment.tick < tick) else try appointments.last()
}

// There's one routine for each line of the manifest, with the people first.
pub fn plan_routines(edit rng: Rng) -> List<Routine> {
  var routines = List<Routine>()
  for person in Person.all { routines.push(person_routine(person, edit rng)) }
  for cargo in Cargo.all {
    routines.push(cargo_routine(cargo, routines[Int(cargo.handler)].track))
  }

  routines
}

fn person_routine(person: Person, edit rng: Rng) -> Routine {
  var appointments = timetable(person, edit rng)
  for edit appointment in appointments { appointment.tick += rng.below(most_ticks_late + 1) }

  var room = appointments[appointments.size - 1].room
  var rooms = List<Room>()
  for tick in 0..ticks_per_day {
    if appointment_at(appointments, tick) is some(appointment) {
      room = room.toward(appointment.room)
    }

    rooms.push(room)
  }

  track = Track.of(rooms) else panic("a timetable leaves no time to get to its last room")
  Routine { entry: :person(person), track, appointments }
}

// Cargo goes with its handler, from their first call at its home until their last.
fn cargo_routine(cargo: Cargo, handler: Track) -> Routine {
  var rooms = List.filled_by(ticks_per_day, tick => handler.room_at(tick))
  first = rooms.find(cargo.home) else panic("a handler never fetches their cargo")
  last = rooms.find_last_where(room => room == cargo.home) else first
  rooms[..first].fill(cargo.home)
  rooms[last..].fill(cargo.home)

  track = Track.of(rooms) else panic("cargo was left where its handler doesn't go")
  Routine { entry: :cargo(cargo), track }
}

// A room is empty if nobody is in it. Cargo doesn't count, since it has no eyes.
pub fn is_empty(routines: [Routine], room: Room, tick: Tick) -> Bool {
  claim result == every routine in routines {
    routine.entry is :cargo(_) or routine.track.room_at(tick) != room
  }

  not routines.any(routine => routine.entry is :person(_) and routine.is_in(room, tick))
}
