// Where things are in the picture. The origin is the center of the hull, and the nose is to the
// right.
import ../rules/ship { Frame, Room }

pub const picture_left = -1200.0
pub const picture_top = -370.0
pub const picture_width = 2340.0
pub const picture_height = 780.0

pub const room_width = 160.0
pub const deck_height = 110.0

// This is measured from a room's floor, which is a little above the foot of its back wall.
pub const back_wall_top = 4.0 - deck_height

// These are measured from a room's left wall.
pub const ladder_x = 17.0
pub const locker_x = 141.0

pub data Point { x: F64, y: F64 }

pub fn Point.translation(self) -> Text { "translate({@x.to_fixed(1)} {@y.to_fixed(1)})" }

pub fn frame_left(frame: Frame) -> F64 { F64(frame - 6) * room_width }

// A point on a room's floor, at some distance from its left wall.
pub fn on_floor(room: Room, x: F64 = 0.0) -> Point {
  Point { x: frame_left(room.frame) + x, y: F64(room.deck) * deck_height - 4.0 }
}

pub fn middle_of(room: Room) -> Point {
  floor = on_floor(room, x: room_width / 2.0)
  Point { x: floor.x, y: floor.y - deck_height / 2.0 }
}
