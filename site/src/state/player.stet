// What the player does: choosing a room, and making a move.
import ../rules/chalk { Sign }
import ../rules/moves { Move }
import ../rules/search { Opening }
import ../rules/ship { Room }
import ./day
import ./game
import ./links
import ./replay

pub var selected: Room? = none

pub fn select(room: Room?) { @selected = room }

pub fn inspect(room: Room) { play(:inspect(room)) }

pub fn ask_cat() { play(:ask_cat) }

pub fn open_locker(room: Room) {
  day.stop()
  play(:open(Opening { room, tick: day.tick }))
}

pub fn chalk(room: Room, sign: Sign) {
  // The keys still work after the search, and mustn't stop the replay.
  if game.search.is_over() { return }

  // Whether it makes a mark or rubs one out goes by what the player can see.
  day.stop()
  play(:chalk(day.tick, room, game.search.chalk.sign_after(game.spell, room, sign)))
}

fn play(move: Move) {
  // This tab may not have heard of another's moves yet.
  game.catch_up()
  if game.search.is_over() { return }

  links.forget()
  game.make(move)

  // Only an ending that the player has just seen has a reveal.
  if game.search.is_over() { replay.start_reveal() }
}
