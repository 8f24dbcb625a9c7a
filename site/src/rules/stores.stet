// The furniture and supplies that stay in each compartment all day.
import random { Rng }
import ./manifest { Kilograms }
import ./ship { Room }

// The purser's books give a weight for each compartment's stores, which may be out by as much as
// the margin. Only an inspection shows the actual weight.
pub data Stores { room: Room, booked: Kilograms, margin: Kilograms, actual: Kilograms }
  where booked - margin <= actual <= booked + margin

pub fn Stores.known_weight(self, inspected: Set<Room>) -> Kilograms {
  if inspected.has(@room) { @actual } else { @booked }
}

// How far these stores could throw the sum out, in kilogram-meters.
pub fn Stores.doubt(self, inspected: Set<Room>) -> Int {
  if inspected.has(@room) { 0 } else { @margin * @room.arm().abs() }
}

// These are the margins of the compartments that were loaded in a hurry. The rest have 1 kg.
const wide_margins = [30, 25, 20, 20, 15, 15, 12, 10, 10, 8, 6, 5]

// The weights are chosen so that the ship is roughly level with everyone in their usual places.
table usual_weight(room: Room) -> Int {
  :engine_room                       => 620
  :cargo_hold                        => 540
  :music_room or :library or :galley => 430
  :mooring_room or :bridge or :workshop or :mail_room => 360
  :aft_catwalk or :valve_catwalk or :fore_catwalk or :lookout or :pigeon_loft => 90
  else                               => 220
}

// The result has the stores of each room, in the order of `Room.all`.
pub fn load_stores(edit rng: Rng) -> List<Stores> {
  var margins = List.filled(Room.all.size, 1)
  for i, margin in wide_margins { margins[i] = margin }
  rng.shuffle(edit margins)

  var loaded = List<Stores>()
  for i, room in Room.all {
    booked = usual_weight(room) + 5 * rng.between(-3, 3)

    // The books are out by at least half the margin, so that an inspection moves the needle.
    error = rng.between(margins[i] / 2, margins[i])
    actual = if rng.chance(0.5) { booked + error } else { booked - error }
    loaded.push(Stores { room, booked, margin: margins[i], actual })
  }

  loaded
}
