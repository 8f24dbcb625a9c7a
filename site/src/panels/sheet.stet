// The paper that the notebook, the manifest and the help are written on, which opens over the page.
import widgets/dialog

pub view Sheet(kind: Literal, label: Str, heading: Str, on.close, children: view()) {
  <dialog.Dialog class="paper {kind}" aria-label={label} on.close={on.close()}>
    <header>
      <h2>{heading}</h2>
      <button on.click={on.close()}>"Close"</button>
    </header>
    children()
  </dialog.Dialog>
}
