// The page's address, which names the voyage and may bring a link, and the way from one voyage to
// another.
import router
import ../rules/linking { link_text }
import ../rules/voyage { VoyageNumber, voyage_count }
import ./day
import ./game
import ./links
import ./player
import ./replay
import ./saves

// The search follows the "#", since that's never sent to the server, which would limit its size.
// The word comes first, so that a link is still known for one if it has lost all of that.
pub live link_query = "?search&voyage={game.number}#{link_text(game.number, game.search)}"

fn named_voyage() -> VoyageNumber? { VoyageNumber.of(try (try router.query("voyage")).to_int()) }

pub fn first_voyage() -> VoyageNumber {
  named_voyage() else saves.last_played() else (1 + Random.below(voyage_count))
}

task board {
  restart on game.number

  game.catch_up()
  saves.note_played(game.number)
  if router.query("search") is not none { links.open(router.fragment()) }

  // The address names only the voyage, so that a friend can be sent a fresh puzzle, and so that a
  // reload doesn't open the link again.
  router.replace("?voyage={game.number}")
}

task follow_back_and_forward {
  restart on router.url

  if named_voyage() is some(named) and named != game.number { leave_for(named) }
}

pub fn start_next_voyage() {
  leave_for(game.number % voyage_count + 1)
  router.step("?voyage={game.number}")
}

fn leave_for(other: VoyageNumber) {
  game.change_voyage(other)
  player.select(none)
  links.forget()
  replay.finish()
  day.run_from(day.opening_tick)
}
