// What the player's search adds to the picture.
import ../rules/ship { Room, frame_count }
import ../rules/smoke { has_smoke }
import ../state/camera
import ../state/day
import ../state/game
import ../state/player
import ./decks { ClearOfWalls }
import ./layout { frame_left, locker_x, middle_of, on_floor, room_width }

// The frames that the leftover allows, with each frame's number on its gas cell.
pub view Band() {
  for frame in 1..=frame_count {
    x = frame_left(frame) + room_width / 2.0
    y = if frame == 1 or frame == frame_count { -70 } else { -164 }
    <g
      class="frame-number"
      class.allowed={game.reading.allows(frame)}
      transform="translate({x} {y})"
    >
      <circle r="27"/>
      <text y="11">"{frame}"</text>
    </g>
  }
  if game.frames.first() is some(first) and game.frames.size < frame_count {
    <ClearOfWalls>
      <rect
        class="band"
        y="-204"
        height="546"
        rx="16"
        style.translate="{frame_left(first)}px"
        style.width="{F64(game.frames.size) * room_width}px"
      />
    </ClearOfWalls>
  }
}

const hotspot_width = room_width - 4.0

// The part of a room that takes clicks, with a tag that says how far its booked weight can be
// trusted.
pub view Hotspot(room: Room) {
  live margin = game.stores_in(room).margin
  live floor = on_floor(room).translation()

  <g
    class="hotspot"
    role="button"
    tabindex="0"
    aria-label={room.label}
    aria-pressed={player.selected is some(selected) and selected == room}
    on.click={player.select(room)}
    on.keyup={if event.key == "Tab" { camera.pan_to(middle_of(room)) }}
    on.keydown.enter={player.select(room)}
    on.keydown.space.prevent={player.select(room)}
  >
    <rect fill="transparent" transform={@floor} x="2" y="-104" width={hotspot_width} height="106"/>
    <ClearOfWalls>
      <rect
        class="edge"
        transform={@floor}
        x="2"
        y="-104"
        width={hotspot_width}
        height="106"
        rx="5"
      />
    </ClearOfWalls>
    if game.search.inspected.has(room) {
      <g class="seal" transform="{@floor} translate({locker_x} -69)">
        <circle r="12"/><path d="M -6 0 l 4 5 l 8 -10"/>
      </g>
    } else if @margin > 1 {
      <g class="tag" transform="{@floor} translate(132 -69)">
        <path d="M -30 0 l 9 -13 h 45 v 26 h -45 Z"/>
        <text y="7">"±{@margin}"</text>
      </g>
    }
  </g>
}

// A snuffed candle in each room that has just gone dark. It stands between the paw print and the
// locker, in front of any cargo that was left there.
pub view Smoke() {
  if day.is_running { return }
  for room in Room.all if has_smoke(game.routines, room, day.tick) {
    <g class="smoke" data-room={room.name} transform={on_floor(room, x: 119.0).translation()}>
      <rect class="candle" x="-3.5" y="-10" width="7" height="10"/>
      <path class="wisp" d="M 0 -15 q -9 -6 0 -12 t 2 -12 t 6 -10 q 10 -4 18 -1"/>
    </g>
  }
}

// Lockers that have just been opened in vain, and the cat's paw prints.
pub view Clues() {
  for miss in game.search.misses if miss.tick == day.tick key miss.room {
    <g class="interior" transform={on_floor(miss.room, x: locker_x).translation()}><OpenLocker/></g>
  }
  for room in game.paw_prints {
    <g
      class="paw"
      data-room={room.name}
      transform={on_floor(room, x: room_width / 2.0).translation()}
    >
      <circle class="halo" cy="-44" r="30"/>
      <path d="M 0 -46 q 7 0 12 12 q 1 8 -12 4 q -13 4 -12 -4 q 5 -12 12 -12 Z"/>
      for (x, y) in [(-16, -47), (-6, -57), (6, -57), (16, -47)] key x {
        <ellipse cx={x} cy={y} rx="4.5" ry="6"/>
      }
    </g>
  }
}

pub view OpenLocker() {
  <rect class="ink" x="-12" y="-50" width="24" height="46"/>
  <path class="locker" d="M -12 -50 l -10 -4 v 54 l 10 -4 Z M 12 -50 l 10 -4 v 54 l -10 -4 Z"/>
}
