// What the page says, or asks, about a link that it hasn't taken up.
import widgets/dialog
import ../state/game

pub view LinkNotice() {
  match game.untaken_link {
    some(:unreadable) => {
      <span class="notice">
        "That link couldn't be read, so its search wasn't opened. It may have been cut short. "
      </span>
    }
    some(:lacks_moves) => {
      <span class="notice">
        "This browser has kept its own search of this voyage, since the link would undo some of it. "
        "To see the link's search, open it in a private window. "
      </span>
    }
    else => {}
  }
}

pub view ChalkQuestion() {
  task ask {
    run while game.untaken_link is some(:lacks_chalk(_))

    takes_link = await dialog.confirm(
      "Replace your chalk?",
      detail: "This browser has chalk on voyage {game.number} that isn't in the link. If you go on from the link, those marks are rubbed out.",
      accept: "Go on from the link",
      decline: "Keep my search",
      is_destructive: true,
    )

    game.settle_chalk(takes_link)
  }

  <dialog.ConfirmDialog/>
}
