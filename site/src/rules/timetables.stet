// What each person means to do with the day.
import random { Rng }
import ./clock { Tick, tick_at }
import ./manifest { Person }
import ./ship { Room }

pub type Activity = asleep | busy(Text) | walking_to(Room)

// The person sets off for the room at this tick, and stays there until the next appointment.
pub data Appointment { tick: Tick, room: Room, activity: Activity, is_chore: Bool = false }

fn at(hour: Int, room: Room, doing: Str) -> Appointment {
  Appointment { tick: tick_at(hour), room, activity: :busy(doing) }
}

// A chore can change hours with any other that the same person has.
fn chore(hour: Int, room: Room, doing: Str) -> Appointment {
  Appointment { ..at(hour, room, doing), is_chore: true }
}

fn bed(hour: Int, person: Person) -> Appointment {
  Appointment { tick: tick_at(hour), room: person.cabin, activity: :asleep }
}

// The appointments are in order, from six in the morning. The last one runs on into the next day.
pub fn timetable(person: Person, edit rng: Rng) -> List<Appointment> {
  usual = usual_timetable(person, edit rng)

  // Each voyage deals the chores afresh. If the crew always kept the same rounds, they'd leave the
  // same ways clear, and the stowaway would keep taking them.
  var chores = usual.filter(appointment => appointment.is_chore)
  rng.shuffle(edit chores)
  usual.map(slot => if slot.is_chore {
    Appointment { ..chores.remove(0), tick: slot.tick }
  } else {
    slot
  })
}

fn usual_timetable(person: Person, edit rng: Rng) -> List<Appointment> {
  match person {
    :captain => [
      at(7, :bridge, "taking the wheel"),
      at(11, :mooring_room, "checking the cables"),
      at(12, :bridge, "holding her course"),
      at(19, :dining_saloon, "hosting dinner"),
      at(21, :library, "writing the log"),
      bed(23, person),
    ]
    :navigator => [
      bed(8, person),
      chore(15, :lookout, "measuring the drift"),
      at(18, :bridge, "standing the night watch"),
      chore(0, :observatory, "taking a sight"),
      at(2, :bridge, "plotting the course"),
    ]
    :operator => [
      chore(7, :wireless_room, "taking down the weather"),
      chore(10, :pigeon_loft, "feeding the pigeons"),
      chore(12, :mail_room, "sorting letters"),
      chore(14, :wireless_room, "sending telegrams"),
      at(20, :music_room, "dancing"),
      bed(22, person),
    ]
    :cook => [
      at(6, :galley, "frying kippers"), at(10, :pantry, "counting the eggs"),
      at(11, :galley, "making soup"), bed(14, person), at(16, :galley, "roasting a goose"),
      at(21, :laundry, "boiling her aprons"), bed(22, person),
    ]
    :steward => [
      at(6, :pantry, "polishing spoons"),
      at(7, :dining_saloon, "serving breakfast"),
      at(9, :rose_cabin, "making the beds"),
      at(11, :laundry, "ironing napkins"),
      at(12, :dining_saloon, "serving lunch"),
      at(15, :promenade, "pouring tea"),
      at(18, :dining_saloon, "serving dinner"),
      at(21, :pantry, "washing up"),
      bed(23, person),
    ]
    :engineer => [
      at(6, :workshop, "filling the oil can"),
      chore(8, :engine_room, "nursing the engine"),
      chore(12, :tail_winch, "greasing the winch"),
      chore(14, :engine_room, "listening to a knock"),
      at(19, :workshop, "filing a gear"),
      bed(22, person),
    ]
    :rigger => [
      chore(7, :rudder_room, "tightening the wires"),
      chore(9, :sail_loft, "patching a gas cell"),
      chore(12, :valve_catwalk, "sniffing for leaks"),
      chore(14, :mooring_room, "coiling rope"),
      chore(17, :fore_catwalk, "tapping the rivets"),
      at(20, :washroom, "scrubbing off tar"),
      bed(22, person),
    ]
    :porter => [
      at(7, :cargo_hold, "strapping up a trunk"),
      at(9, :blue_cabin, "delivering the trunk"),
      at(12, :mail_room, "heaving sacks"),
      at(15, :gallery, "getting his breath back"),
      at(17, :cargo_hold, "stowing the trunk"),
      at(20, :galley, "eating leftovers"),
      bed(22, person),
    ]
    :watchman => [
      bed(7, person),
      at(17, :washroom, "shaving"),
      at(19, :aft_catwalk, "lighting the lamps"),
      chore(21, :lookout, "watching for storms"),
      chore(23, :card_room, "playing patience"),
      chore(1, :engine_room, "warming his hands"),
      at(3, :galley, "making cocoa"),
    ]
    else => passenger_timetable(person, edit rng)
  }
}

// Passengers all come to meals, and each voyage draws their pastimes afresh.
fn passenger_timetable(person: Person, edit rng: Rng) -> List<Appointment> {
  [
    at(7, :dining_saloon, "at breakfast"),
    pastime(9, person, edit rng),
    at(12, :dining_saloon, "at lunch"),
    pastime(14, person, edit rng),
    at(16, :promenade, "taking tea"),
    at(18, :dining_saloon, "at dinner"),
    pastime(20, person, edit rng),
    bed(if person == :child { 21 } else { 23 }, person),
  ]
}

fn pastime(hour: Int, person: Person, edit rng: Rng) -> Appointment {
  choices = [
    favorite_pastime(hour, person),
    favorite_pastime(hour, person),
    at(hour, :library, "reading"),
    at(hour, :palm_court, "gossiping"),
    at(hour, :card_room, "losing at whist"),
    at(hour, :promenade, "watching the clouds"),
  ]
  choices[rng.below(choices.size)]
}

fn favorite_pastime(hour: Int, person: Person) -> Appointment {
  match person {
    :child => at(hour, :pigeon_loft, "naming the pigeons")
    :colonel => at(hour, :card_room, "refighting a battle")
    :novelist => at(hour, :library, "plotting a murder")
    :professor => at(hour, :observatory, "aiming the telescope")
    :pianist => at(hour, :music_room, "playing ragtime")
    :painter => at(hour, :gallery, "touching up a portrait")
    :salesman => at(hour, :palm_court, "selling hats")
    else => at(hour, :music_room, "singing, alas")
  }
}
