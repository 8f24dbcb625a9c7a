// The title, the score so far, and a line that says what to do next.
import icons { Icon }
import ../rules/search { key_count }
import ../state/address
import ../state/day
import ../state/game
import ../state/replay
import ../state/saves
import ./help { Help }
import ./link_news { LinkNotice }
import ./manifest_sheet { ManifestSheet }
import ./notebook_sheet { NotebookSheet }
import ./secret_day { Caption }

type Sheet = notebook | manifest | help

pub view Masthead() {
  var open_sheet: Sheet? = none

  fn open(sheet: Sheet) {
    replay.wait_to_be_asked()
    @open_sheet = sheet
  }

  <header class="masthead">
    <h1>"Stowaway on the Airship"</h1>
    <p class="score">
      <span>"Voyage {game.number}"</span>
      <span class="inspections">"{game.search.inspected.size} inspected, par {game.par}"</span>
      <span
        class="keys"
        role="img"
        aria-label="{game.search.keys_left().with_noun("key", "keys")} left"
      >
        for i in 0..key_count {
          <span class.spent={i >= game.search.keys_left()}><Icon name={icons.key_round}/></span>
        }
      </span>
    </p>
    <nav>
      <button
        class="ghost"
        aria-label="Notebook"
        on.click={
          day.stop()
          open(:notebook)
        }
      >
        <Icon name={icons.notebook_pen}/><span class="wide-only">"Notebook"</span>
      </button>
      <button
        class="ghost"
        aria-label="Manifest"
        on.click={
          day.stop()
          open(:manifest)
        }
      >
        <Icon name={icons.scroll_text}/><span class="wide-only">"Manifest"</span>
      </button>
      <button class="ghost" aria-label="How to play" on.click={open(:help)}>
        <Icon name={icons.book_open}/><span class="wide-only">"How to play"</span>
      </button>
      <button class="ghost" aria-label="New voyage" on.click={address.start_next_voyage()}>
        <Icon name={icons.refresh_cw}/><span class="wide-only">"New voyage"</span>
      </button>
    </nav>
  </header>
  match @open_sheet {
    some(:notebook) => <NotebookSheet on.close={@open_sheet = none}/>
    some(:manifest) => <ManifestSheet on.close={@open_sheet = none}/>
    some(:help) => <Help on.close={@open_sheet = none}/>
    none => {}
  }
}

pub view Advice() {
  <p id="advice" class="advice" role="status">
    if not saves.is_saving(game.number) {
      <span class="notice">
        "This browser isn't saving your search, so a reload will lose your latest moves. "
      </span>
    }
    <LinkNotice/>
    if game.revealed is some(voyage) {
      if replay.act == :revealing {
        <b>
          if game.search.capture is none { "No keys left. " } else { "Got him! " }
        </b>
        "Now see how he spent his day."
      } else {
        <Caption voyage={voyage}/>
      }
    } else if game.search.has_asked_cat {
      <b>"The cat's paw prints mark where he could be. "</b>
      "Wind the clock to a time when there's only one, and open that room's locker."
    } else if game.is_sharp {
      <b>"That's his frame, but which deck? "</b>
      "He moves only through dark rooms, so step the clock through his moves. Ring his rests, which the notebook lists, before you open his locker."
    } else {
      <b>
        "Someone aboard isn't on the manifest, and his {game.reading.stowaway_weight} kg is tilting the ship. "
      </b>
      "Inspect rooms to narrow down where. Big ± tags far from the center matter most."
    }
  </p>
}
