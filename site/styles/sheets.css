/* The notebook, the manifest, the help and the questions, which open over the page. */

dialog { background: #fffaf0; color: var(--ink) }
dialog h2 { font-family: var(--font-heading) }
dialog.paper { width: min(52rem, 100vw - 1rem); max-width: none }
dialog.help, dialog.notebook { width: min(40rem, 100vw - 1rem) }
.paper > header { display: flex; align-items: center; justify-content: space-between; gap: 1rem }
.paper h2 { margin: 0; font-size: 1.5rem }
.manifest, .notebook { --background: #fffaf0; --card: #fffaf0 }
.manifest td { height: auto; padding-block: 0.25rem; white-space: nowrap }
.manifest td button { white-space: inherit }
.notebook :is(th, td) { padding-inline: 0 0.5rem; white-space: normal }
.copy-link { display: flex; flex-wrap: wrap; align-items: center; gap: 0.5rem 0.75rem }
.copy-link p { margin: 0 }
.copy-link input { flex-basis: 100%; min-width: 0 }
.help li + li { margin-top: 0.5rem }

/* The cat's button is on the right, so a yes goes on the left, where no more taps of it can land. */
dialog:not(.paper) :has(> button) { flex-direction: row-reverse; justify-content: space-between }
