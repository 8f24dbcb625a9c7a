// The ship as its builder drew it, which is written by hand and shares nothing with ship.stet. Both
// the rules and the picture are compared with it.
import ./ship { Room }

// Each number is a frame. A `-` is a door, a `#` is a bulkhead and a `|` is a ladder.
const blueprint = [
  "  2-3-4-5-6-7-8-9   ",
  "    |         |     ",
  "1-2-3-4#5-6-7-8-9-10",
  "    |     |   |     ",
  "  2-3-4-5-6-7-8-9   ",
  "    |         |     ",
  "    3-4-5#6-7-8     ",
]

pub type Partition = door | bulkhead | ladder | floor

// What's between two rooms, or none if they aren't next to each other.
pub fn partition_between(a: Room, b: Room) -> Partition? {
  if (a.frame - b.frame).abs() + (a.deck - b.deck).abs() != 1 { return none }
  match blueprint[a.deck + b.deck][a.frame + b.frame - 2] {
    '-' => :door
    '#' => :bulkhead
    '|' => :ladder
    else => :floor
  }
}

pub fn has_way_between(a: Room, b: Room) -> Bool {
  partition_between(a, b) is some(:door | :ladder)
}

test "the ship has a room wherever the blueprint does, and nowhere else" {
  for deck in 0..4 {
    for frame in 1..=10 {
      is_drawn = blueprint[2 * deck][2 * frame - 2] != ' '
      expect Room.all.any(room => room.deck == deck and room.frame == frame) == is_drawn
    }
  }
}
