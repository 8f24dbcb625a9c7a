/* On a wide screen the game fills the window, and the ship gets whatever height is left. */

.game {
  display: grid;
  grid-template: auto auto minmax(15rem, 1fr) auto auto / minmax(0, 1fr);
  height: 100dvh;
  background: var(--paper);
  color: var(--ink);
}
