// The keyboard's shortcuts.
import widgets/shortcuts { Command }
import ../state/day
import ../state/game
import ../state/player

pub type Shortcut = play | earlier | later | next_move | inspect | cross | ring

pub const commands = [
  Command { id: Shortcut.play, label: "Play or pause", keys: "p" },
  Command { id: Shortcut.earlier, label: "Five minutes earlier", keys: "," },
  Command { id: Shortcut.later, label: "Five minutes later", keys: "." },
  Command { id: Shortcut.next_move, label: "His next move", keys: "n" },
  Command { id: Shortcut.inspect, label: "Inspect the chosen room", keys: "i" },
  Command { id: Shortcut.cross, label: "Chalk a cross in it: not here", keys: "x" },
  Command { id: Shortcut.ring, label: "Chalk a ring in it: here", keys: "o" },
]

pub fn run(shortcut: Shortcut) {
  match shortcut {
    :play => day.toggle()
    :earlier => day.step(-1)
    :later => day.step(1)
    :next_move => day.skip_to_next(game.red_marks)
    :inspect => if player.selected is some(room) { player.inspect(room) }
    :cross => if player.selected is some(room) { player.chalk(room, :cross) }
    :ring => if player.selected is some(room) { player.chalk(room, :ring) }
  }
}
