// The cat's button, her price, and the question that's asked before she comes.
import icons { Icon }
import widgets/dialog
import ../state/game
import ../state/player

const cat_price = "She costs two stars: “Without the cat” and “His whole day”."

// Her button says this only to a mouse, so the help says it too.
pub const cat_hint = "Once you know his frame, she marks the rooms that he could be in. {cat_price}"

action offer_cat() {
  skip if running

  is_agreed = await dialog.confirm(
    "Ask the cat?",
    detail: "She marks the rooms that he could be in. {cat_price}",
    accept: "Call her",
    decline: "Not now",
    is_destructive: true,
  )

  if is_agreed { player.ask_cat() }
}

pub view CatButton() {
  <button
    class="small"
    aria-label="Ask the cat"
    title={cat_hint}
    disabled={not game.is_sharp or game.search.has_asked_cat or game.search.is_over()}
    on.click={offer_cat()}
  >
    <Icon name={icons.cat}/><span class="wide-only">"Ask the cat"</span>
  </button>
}
