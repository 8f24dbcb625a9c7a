// Turns a track, which has one room for each tick, into a smooth walk. The walk for a tick runs
// from the way in to the way out, so a figure's middle is always in the room that its track names.
import ../rules/clock { Tick, next, previous }
import ../rules/ship { Room }
import ../rules/track { Track }
import ./layout { Point, ladder_x, on_floor, room_width }

pub data Stance { at: Point, faces_left: Bool, is_walking: Bool }

// A climber changes rooms when their waist passes the floor.
const waist_height = 29.0

// `phase` runs from 0 to 1 over the tick, and `spot` is how far along a room this figure stands.
pub fn stance(track: Track, tick: Tick, phase: F64, spot: F64) -> Stance {
  (before, here, after) =
    (track.room_at(previous(tick)), track.room_at(tick), track.room_at(next(tick)))
  is_passing = before != here and after != here and before != after
  place = if is_passing { halfway(before, here, after, spot) } else { on_floor(here, x: spot) }

  if before != here and phase < 0.5 {
    return along(way_toward(here, place, before).reversed(), phase * 2.0)
  }

  if is_passing or (after != here and phase > 0.5) {
    return along(way_toward(here, place, after), phase * 2.0 - 1.0)
  }

  Stance { at: place, faces_left: spot > room_width / 2.0, is_walking: false }
}

// Where a stopped clock finds someone who's passing through, which is clear of the walls and the
// ceiling. It depends on their spot where there's space, so that a crowd spreads out.
fn halfway(before: Room, here: Room, after: Room, spot: F64) -> Point {
  ladder = on_floor(here, x: ladder_x)
  if before.frame == after.frame { return Point { ..ladder, y: ladder.y - spot / 4.0 } }

  uses_forward_door = max(before.frame, after.frame) > here.frame
  if uses_forward_door { on_floor(here, x: room_width / 4.0 + spot / 2.0) } else { ladder }
}

// The way from a place in a room to where its neighbor begins.
fn way_toward(room: Room, place: Point, neighbor: Room) -> List<Point> {
  if neighbor.frame < room.frame { return [place, on_floor(room)] }
  if neighbor.frame > room.frame { return [place, on_floor(room, x: room_width)] }

  hatch = on_floor(if neighbor.deck < room.deck { neighbor } else { room }, x: ladder_x)
  [place, Point { ..place, x: hatch.x }, Point { ..hatch, y: hatch.y + waist_height }]
}

fn length(from: Point, to: Point) -> F64 { (to.x - from.x).abs() + (to.y - from.y).abs() }

// The stance at some share of the way along a path.
fn along(path: [Point], share: F64) -> Stance {
  lengths = List.filled_by(path.size - 1, i => length(path[i], path[i + 1]))
  var to_go = share * lengths.sum(), leg = 0
  while leg < lengths.size - 1 and to_go > lengths[leg] {
    to_go -= lengths[leg]
    leg += 1
  }

  (from, to) = (path[leg], path[leg + 1])
  part = to_go / max(lengths[leg], 1.0)
  at = Point { x: from.x + (to.x - from.x) * part, y: from.y + (to.y - from.y) * part }
  Stance { at, faces_left: to.x < from.x, is_walking: true }
}
