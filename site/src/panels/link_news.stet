// What the page says, or asks, about a link that it hasn't taken up.
import widgets/dialog
import ../state/links
import ./wording { cost_text }

pub view LinkNotice() {
  match links.refusal {
    some(:unreadable) => {
      <span class="notice">
        "That link couldn't be read, so its search wasn't opened. It may have been cut short. "
      </span>
    }
    some(:lacks_moves) => {
      <span class="notice">
        "This browser has kept its own search of this voyage, since the link would undo some of it. "
        "To see the link's search, open it in a private window. "
      </span>
    }
    none => {}
  }
}

// This draws nothing itself. The page has one dialog for all of its questions.
pub view LinkQuestion() {
  task ask {
    run while links.cost_in_question is not none

    // It's asked again if a yes would by then cost more than the question said.
    var reason = "You've already begun this voyage."
    while links.cost_in_question is some(cost) {
      is_agreed = await dialog.confirm(
        "Go on from this link?",
        detail: "{reason} The link {cost_text(cost)}.",
        accept: "Go on from the link",
        decline: "Keep my search",
        is_destructive: true,
      )

      links.answer(is_agreed)
      reason = "Another tab has just changed your search."
    }
  }
}
