// The line above the ship, which says what to do next, and warns of anything that has gone wrong.
import ../state/game
import ../state/replay
import ../state/saves
import ./link_news { LinkNotice }
import ./secret_day { Caption }

pub view Advice() {
  <p id="advice" class="advice" role="status">
    if not saves.is_saving(game.number) {
      <span class="notice">
        "This browser isn't saving your search, so a reload will lose your latest moves. "
      </span>
    }
    <LinkNotice/>
    if game.revealed is some(voyage) {
      if replay.act == :revealing {
        <b>
          if game.search.capture is none { "No keys left. " } else { "Got him! " }
        </b>
        "Now see how he spent his day."
      } else {
        <Caption voyage={voyage}/>
      }
    } else if game.search.has_asked_cat {
      <b>"The cat's paw prints mark where he could be. "</b>
      "Wind the clock to a time when there's only one, and open that room's locker."
    } else if game.is_sharp {
      <b>"That's his frame, but which deck? "</b>
      "He moves only through dark rooms, so step the clock through his moves. Ring his rests, which the notebook lists, before you open his locker."
    } else {
      <b>
        "Someone aboard isn't on the manifest, and his {game.reading.stowaway_weight} kg is tilting the ship. "
      </b>
      "Inspect rooms to narrow down where. Big ± tags far from the center matter most."
    }
  </p>
}
