// The player's chalk, on the aft side of each room, below its name and clear of the paw print.
import ../rules/chalk { Sign }
import ../rules/ship { Room }
import ../state/game
import ./layout { on_floor }

// If a room has a faint mark as well as its own, the faint one moves down.
const usual_y = -61
const lower_y = -20

table path_of(sign: Sign) -> Str {
  :cross => "M -13 -14 L 13 14 M 14 -13 L -14 13"
  :ring  => "M 5 -14 A 14.5 14.5 0 1 0 14 -4 Q 12 -12 1 -15"
}

pub view ChalkMarks() {
  for room in Room.all {
    current = game.search.chalk.sign_in(game.spell, room)
    if game.spell_just_ended is some(ended)
        and game.search.chalk.sign_in(ended, room) is some(sign) {
      <Mark
        room={room}
        sign={sign}
        y={if current is none { usual_y } else { lower_y }}
        is_faint={true}
      />
    }
    if current is some(sign) { <Mark room={room} sign={sign} y={usual_y}/> }
  }
}

// The dark edge shows in a lit room, and the pale line in a dark one.
view Mark(room: Room, sign: Sign, y: Int, is_faint: Bool = false) {
  <g
    class="chalk chalk-{sign.name}"
    class.faint={is_faint}
    data-room={room.name}
    role="img"
    aria-label="{room.label}: {if is_faint { "faint " } else { "" }}{sign.name}"
    transform="{on_floor(room).translation()} translate(28 {y})"
  >
    <path class="chalk-edge" d={path_of(sign)}/>
    <path d={path_of(sign)}/>
  </g>
}
