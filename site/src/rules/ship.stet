// The plan of the ship: its compartments, and the doors and ladders between them.

pub const frame_count = 10
pub const meters_per_frame = 10

// The ship is cut across into frames, which are numbered from the tail to the nose.
pub type Frame = Int where 1 <= it <= frame_count

// The decks are numbered from the catwalks down to the gondola.
pub type Deck = Int where 0 <= it <= 3

// Meters from the center of the ship. They're negative toward the tail.
pub type Arm = Int where -45 <= it <= 45

pub table Room   | label: Str        | deck: Deck | frame: Frame {
  tail_winch     | "Tail winch"      | 0          | 2
  aft_catwalk    | "Aft catwalk"     | 0          | 3
  sail_loft      | "Sail loft"       | 0          | 4
  valve_catwalk  | "Valve catwalk"   | 0          | 5
  observatory    | "Observatory"     | 0          | 6
  pigeon_loft    | "Pigeon loft"     | 0          | 7
  fore_catwalk   | "Fore catwalk"    | 0          | 8
  lookout        | "Lookout"         | 0          | 9
  rudder_room    | "Rudder room"     | 1          | 1
  crew_bunks     | "Crew bunks"      | 1          | 2
  washroom       | "Washroom"        | 1          | 3
  second_class   | "Second class"    | 1          | 4
  rose_cabin     | "Rose cabin"      | 1          | 5
  gallery        | "Gallery"         | 1          | 6
  blue_cabin     | "Blue cabin"      | 1          | 7
  library        | "Library"         | 1          | 8
  officers_cabin | "Officers' cabin" | 1          | 9
  mooring_room   | "Mooring room"    | 1          | 10
  laundry        | "Laundry"         | 2          | 2
  pantry         | "Pantry"          | 2          | 3
  galley         | "Galley"          | 2          | 4
  dining_saloon  | "Dining saloon"   | 2          | 5
  palm_court     | "Palm court"      | 2          | 6
  music_room     | "Music room"      | 2          | 7
  card_room      | "Card room"       | 2          | 8
  promenade      | "Promenade"       | 2          | 9
  engine_room    | "Engine room"     | 3          | 3
  workshop       | "Workshop"        | 3          | 4
  cargo_hold     | "Cargo hold"      | 3          | 5
  mail_room      | "Mail room"       | 3          | 6
  wireless_room  | "Wireless room"   | 3          | 7
  bridge         | "Bridge"          | 3          | 8
}

// The center of the ship lies between frames 5 and 6.
pub fn arm_of(frame: Frame) -> Arm {
  claim result == -45 + (frame - 1) * meters_per_frame

  frame * meters_per_frame - 55
}

pub fn Room.arm(self) -> Arm { arm_of(@frame) }

// A bulkhead is a forward wall that has no door in it.
pub fn Room.has_bulkhead(self) -> Bool { self is :second_class | :cargo_hold }

// Two shafts run through every deck, and the passengers have a stair of their own.
pub fn Room.has_ladder_down(self) -> Bool { self == :gallery or (@frame is 3 | 8 and @deck < 3) }

fn opens_forward_to(from: Room, to: Room) -> Bool {
  to.deck == from.deck and to.frame == from.frame + 1 and not from.has_bulkhead()
}

fn opens_down_to(from: Room, to: Room) -> Bool {
  to.frame == from.frame and to.deck == from.deck + 1 and from.has_ladder_down()
}

// Whether a door or a ladder leads straight from one room to the other.
pub fn are_joined(a: Room, b: Room) -> Bool {
  // Joined rooms share a wall or a floor, so no step can skip a room.
  claim if result { (a.frame - b.frame).abs() + (a.deck - b.deck).abs() == 1 }

  opens_forward_to(a, b) or opens_forward_to(b, a) or opens_down_to(a, b) or opens_down_to(b, a)
}

pub proof fn corridors_run_both_ways(a: Room, b: Room) {
  claim are_joined(a, b) == are_joined(b, a)
}

pub proof fn rooms_never_overlap(a: Room, b: Room) {
  claim if a.deck == b.deck and a.frame == b.frame { a == b }
}

const exits_by_room: List<List<Room>> =
  Room.all.map(from => Room.all.filter(to => are_joined(from, to)))

pub fn Room.exits(self) -> [Room] { exits_by_room[Int(self)] }

pub fn Room.has_ladder(self) -> Bool { @exits().any(exit => exit.deck != @deck) }

pub fn rooms_in(frame: Frame) -> List<Room> { Room.all.filter(room => room.frame == frame) }

// How many steps it takes to get from each room to `goal`.
fn distances_to(goal: Room) -> List<Int> {
  var distances = List.filled(Room.all.size, Room.all.size)
  distances[Int(goal)] = 0
  var queue = Deque<Room>()
  queue.push_back(goal)
  while queue.pop_front() is some(room) {
    for exit in room.exits() {
      if distances[Int(exit)] > distances[Int(room)] + 1 {
        distances[Int(exit)] = distances[Int(room)] + 1
        queue.push_back(exit)
      }
    }
  }

  distances
}

const distances_by_goal: List<List<Int>> = Room.all.map(distances_to)

pub fn distance(from: Room, to: Room) -> Int { distances_by_goal[Int(to)][Int(from)] }

// The next room on a shortest way to `goal`, or this room if it's the goal.
pub fn Room.toward(self, goal: Room) -> Room {
  @exits().first_where(exit => distance(exit, goal) < distance(self, goal)) else self
}
