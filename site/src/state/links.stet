// What becomes of a link that this tab opens. It's taken up, refused, or kept waiting for a yes.
import ../rules/cost { Cost }
import ../rules/linking { Link, Refusal, weigh_link }
import ../rules/search { Search }
import ./game

// Why the link was refused. The page says so until the next move, or the next voyage.
pub var refusal: Refusal? = none

data Offer { linked: Search, cost: Cost }

// This is private, since the link's search may have caught him. A view gets only its cost.
var waiting: Offer? = none

pub live cost_in_question: Cost? = @waiting?.cost

pub fn open(text: Str) { follow(game.judge_link(text)) }

pub fn answer(is_agreed: Bool) {
  offer = @waiting.take() else return
  if not is_agreed { return }

  // Another tab may have made a move while the question was open.
  game.catch_up()
  follow(weigh_link(offer.linked, game.search, offer.cost))
}

pub fn forget() {
  @refusal = none
  @waiting = none
}

fn follow(link: Link) {
  match link {
    :refused(reason) => @refusal = reason
    :costly(linked, cost) => @waiting = Offer { linked, cost }
    :welcome(linked) => take_up(linked)
  }
}

fn take_up(linked: Search) {
  // Saving a blank link would count as beginning a search.
  if linked != game.search { game.make(:take_up(linked, game.search.chalk)) }
}
