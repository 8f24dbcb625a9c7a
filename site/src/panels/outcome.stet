// How the search ended.
import icons { Icon }
import ../rules/clock { time_text }
import ../rules/stars { Star }
import ../rules/voyage { Voyage }
import ../state/address
import ../state/game
import ../state/replay
import ./clicks { is_deliberate }
import ./lore { motive, stowaway_name }

pub view Outcome(voyage: Voyage) {
  live name = stowaway_name(game.number)

  <section class="outcome" aria-label="Outcome">
    if game.search.capture is some(capture) {
      <h2>"Found him!"</h2>
      <p>
        "{capture.room.label}, {time_text(capture.tick)}. It's {@name}, who {motive(game.number)}."
      </p>
    } else {
      <h2>"He got away"</h2>
      <p>"That was your last key. It was {@name}, who {motive(game.number)}."</p>
    }
    <ul class="stars">
      for star in Star.all {
        is_earned = star.is_earned(voyage, game.search, game.par)
        <li class.earned={is_earned}>
          <Icon name={icons.star}/>
          <span class="sr-only">
            if is_earned { "Earned: " } else { "Missed: " }
          </span>
          {star_text(star)}
        </li>
      }
    </ul>
    <footer>
      <button on.click={if is_deliberate(event) { replay.watch_from(0) }}>
        "Replay"
      </button>
      <button class="primary" on.click={if is_deliberate(event) { address.start_next_voyage() }}>
        "Next voyage"
      </button>
    </footer>
  </section>
}

fn star_text(star: Star) -> Text {
  match star {
    :within_par => "Within {game.par} inspections"
    :first_key => "With the first key"
    :without_cat => "Without the cat"
    :whole_day => "His whole day"
  }
}
