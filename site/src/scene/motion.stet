// Turns a track, which has one room for each tick, into a smooth walk. The walk for a tick runs
// from the way in to the way out, so a figure is always drawn in the room that its track names.
import math { tau }
import ../rules/clock { Tick, next, previous }
import ../rules/ship { Room }
import ../rules/track { Track }
import ./layout { Point, deck_height, ladder_x, on_floor, room_width }

pub data Stance { at: Point, faces_left: Bool, is_walking: Bool }

// `phase` runs from 0 to 1 over the tick, and `spot` is how far along a room this figure stands.
pub fn stance(track: Track, tick: Tick, phase: F64, spot: F64) -> Stance {
  (before, here, after) =
    (track.room_at(previous(tick)), track.room_at(tick), track.room_at(next(tick)))
  place = on_floor(here, x: spot)
  (way_in, way_out) = (way_toward(here, before).reversed(), way_toward(here, after))

  if before != here and after != here and before != after {
    // Those who stand further along a room get ahead a little, so that a crowd spreads out.
    lead = (spot / room_width - 0.5) * 0.5 * (phase * tau / 2.0).sin()
    is_climbing = before.frame == after.frame
    return along(
      if is_climbing { [way_in[0], way_out[way_out.size - 1]] } else { way_in + way_out },
      phase + lead,
    )
  }

  if before != here and phase < 0.5 { return along(way_in + [place], phase * 2.0) }
  if after != here and phase > 0.5 { return along([place] + way_out, phase * 2.0 - 1.0) }
  Stance { at: place, faces_left: spot > room_width / 2.0, is_walking: false }
}

// The last points on the way out of a room toward its neighbor.
fn way_toward(room: Room, neighbor: Room) -> List<Point> {
  ladder = on_floor(room, x: ladder_x)
  if neighbor.frame < room.frame { return [on_floor(room)] }
  if neighbor.frame > room.frame { return [on_floor(room, x: room_width)] }
  if neighbor.deck < room.deck {
    return [ladder, Point { ..ladder, y: ladder.y - deck_height }]
  }

  [ladder]
}

fn length(from: Point, to: Point) -> F64 { (to.x - from.x).abs() + (to.y - from.y).abs() }

// The stance at some share of the way along a path.
fn along(path: [Point], share: F64) -> Stance {
  lengths = List.filled_by(path.size - 1, i => length(path[i], path[i + 1]))
  var to_go = share * lengths.sum(), leg = 0
  while leg < lengths.size - 1 and to_go > lengths[leg] {
    to_go -= lengths[leg]
    leg += 1
  }

  (from, to) = (path[leg], path[leg + 1])
  part = to_go / max(lengths[leg], 1.0)
  at = Point { x: from.x + (to.x - from.x) * part, y: from.y + (to.y - from.y) * part }
  Stance { at, faces_left: to.x < from.x, is_walking: true }
}
