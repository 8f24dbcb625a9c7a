// The page: the ship above, and the player's desk below.
import widgets/dialog
import widgets/shortcuts
import ./panels/advice { Advice }
import ./panels/compartment { Compartment }
import ./panels/diagram { Diagram }
import ./panels/keyboard
import ./panels/link_news { LinkQuestion }
import ./panels/masthead { Masthead }
import ./panels/outcome { Outcome }
import ./panels/reckoning { Reckoning }
import ./panels/secret_day { SecretDay }
import ./panels/timeline { Timeline }
import ./scene/stage { Stage }
import ./state/copier { BrowserCopier, Copier }
import ./state/game
import ./state/other_tabs  // Nothing calls this, but importing it starts it.
import ./state/player

with Copier = BrowserCopier {}

// No button, key or task brings the cat unless the player has just agreed to it.
claim before player.ask_cat() { dialog.confirm returned true }
claim before game.make(move) { move != :ask_cat or dialog.confirm returned true }

view Page() {
  var listener = shortcuts.Listener()

  <main
    class="game light"
    on.keydown={if @listener.press(event, keyboard.commands) is some(id) { keyboard.run(id) }}
  >
    <Masthead/>
    <Advice/>
    <Stage/>
    <Timeline/>
    <div class="desk">
      <Diagram/>
      if game.revealed is some(voyage) {
        <Outcome voyage={voyage}/>
        <SecretDay voyage={voyage}/>
      } else {
        <Reckoning/>
        <Compartment/>
      }
    </div>
    <LinkQuestion/>

    // Every question is drawn here, whether it's a link's or the cat's.
    <dialog.ConfirmDialog/>
  </main>
}
