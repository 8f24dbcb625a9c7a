// The title, the score so far, and the buttons for the sheets and a new voyage.
import icons { Icon }
import ../rules/search { key_count }
import ../state/address
import ../state/day
import ../state/game
import ../state/replay
import ./help_sheet { HelpSheet }
import ./manifest_sheet { ManifestSheet }
import ./notebook_sheet { NotebookSheet }

type SheetName = notebook | manifest | help

pub view Masthead() {
  var open_sheet: SheetName? = none

  fn open(sheet: SheetName) {
    replay.wait_to_be_asked()
    @open_sheet = sheet
  }

  <header class="masthead">
    <h1>"Stowaway on the Airship"</h1>
    <p class="score">
      <span>"Voyage {game.number}"</span>
      <span class="inspections">"{game.search.inspected.size} inspected, par {game.par}"</span>
      <span
        class="keys"
        role="img"
        aria-label="{game.search.keys_left().with_noun("key", "keys")} left"
      >
        for i in 0..key_count {
          <span class.spent={i >= game.search.keys_left()}><Icon name={icons.key_round}/></span>
        }
      </span>
    </p>
    <nav>
      <button
        class="ghost"
        aria-label="Notebook"
        on.click={
          day.stop()
          open(:notebook)
        }
      >
        <Icon name={icons.notebook_pen}/><span class="wide-only">"Notebook"</span>
      </button>
      <button
        class="ghost"
        aria-label="Manifest"
        on.click={
          day.stop()
          open(:manifest)
        }
      >
        <Icon name={icons.scroll_text}/><span class="wide-only">"Manifest"</span>
      </button>
      <button class="ghost" aria-label="How to play" on.click={open(:help)}>
        <Icon name={icons.book_open}/><span class="wide-only">"How to play"</span>
      </button>
      <button class="ghost" aria-label="New voyage" on.click={address.start_next_voyage()}>
        <Icon name={icons.refresh_cw}/><span class="wide-only">"New voyage"</span>
      </button>
    </nav>
  </header>
  match @open_sheet {
    some(:notebook) => <NotebookSheet on.close={@open_sheet = none}/>
    some(:manifest) => <ManifestSheet on.close={@open_sheet = none}/>
    some(:help) => <HelpSheet on.close={@open_sheet = none}/>
    none => {}
  }
}
