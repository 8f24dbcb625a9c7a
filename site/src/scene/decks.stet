// The compartments, with their walls, doorways, ladders and lockers.
import ../rules/ship { Room }
import ./furnishings { Furnishings, wall_color }
import ./layout {
  back_wall_top, deck_height, ladder_x, locker_x, on_floor, picture_height, picture_left,
  picture_top, picture_width, room_width,
}

pub view Interior(room: Room) {
  <g class="interior" transform={on_floor(room).translation()}>
    <rect
      y={back_wall_top}
      width={room_width}
      height={deck_height}
      fill={wall_color(room)}
      stroke="none"
    />
    <Furnishings room={room}/>
    <g transform="translate({locker_x})">
      <path
        class="dark-wood"
        d="M -11 0 v -4 h 22 v 4 h -4 v -2 h -14 v 2 Z M -14 -54 h 28 v 4 h -28 Z"
      />
      <rect class="locker" x="-12" y="-50" width="24" height="46"/>
      <path class="line" d="M 0 -50 v 46 M -9 -44 h 6 m -6 3 h 6 M 3 -44 h 6 m -6 3 h 6"/>
      <rect class="brass" x="-2.5" y="-29" width="5" height="6" rx="1"/>
    </g>
  </g>
}

// A room's floor and its ceiling, which reach a little way past its walls.
const beam_length = room_width + 8.0
const beam = "h {beam_length} v 8 h {-beam_length} Z"
const beams = "M -4 0 {beam} M -4 {-deck_height} {beam}"

// A ladder stands a little above its room's floor, and reaches the floor below.
const ladder_length = 24.0 + deck_height
const rung_gap = deck_height / 10.0

// These are drawn over all the rooms, since each is shared by two.
pub view Structure() {
  <clipPath id="clear-of-walls"><path clip-rule="evenodd" d={all_but_the_walls()}/></clipPath>
  for room in Room.all {
    <g transform={on_floor(room).translation()}>
      <path class="beam" d={beams}/>
      for i, (x, has_door) in walls_of(room) key i { <Wall x={x} has_door={has_door}/> }
    </g>
  }
  for room in Room.all if room.has_ladder_down() {
    <g class="ladder" transform={on_floor(room, x: ladder_x).translation()}>
      <path d="M -7 -24 v {ladder_length} M 7 -24 v {ladder_length}"/>
      for rung in 0..12 { <path d="M -7 {F64(rung) * rung_gap - 18.0} h 14"/> }
    </g>
  }
}

// Where the room's two walls are along its floor, and whether each has a door.
fn walls_of(room: Room) -> List<(F64, Bool)> {
  [
    (0.0, room.exits().any(exit => exit.frame < room.frame)),
    (room_width, room.exits().any(exit => exit.frame > room.frame)),
  ]
}

// The whole picture, with a hole at each bulkhead and each doorway.
fn all_but_the_walls() -> Text {
  // Two rooms share a wall, and a hole that was cut twice would be filled in.
  var holes = Set<Text>()
  for room in Room.all {
    for (x, has_door) in walls_of(room) {
      corner = on_floor(room, x: x - 6.0)
      height = if has_door { 64 } else { 102 }
      holes.add("M {corner.x} {corner.y} v {-height} h 12 v {height} Z ")
    }
  }

  var path =
    "M {picture_left} {picture_top} h {picture_width} v {picture_height} H {picture_left} Z "
  for hole in holes { path.add(hole) }

  path
}

// An outline mustn't lie on a bulkhead, which it would hide, or across a doorway, which it would
// seem to shut.
pub view ClearOfWalls(children: view()) {
  <g clip-path="url(#clear-of-walls)">children()</g>
}

view Wall(x: F64, has_door: Bool) {
  if has_door {
    <path class="beam" d="M {x - 3.0} -104 h 6 v 40 h -6 Z"/>
    <path class="doorway" d="M {x} -64 v 64"/>
  } else {
    <path class="bulkhead" d="M {x - 5.0} -104 h 10 v 106 h -10 Z"/>
    <path class="rivets" d="M {x} -96 v 94"/>
  }
}
