/* A contrast theme replaces the page's colors and drops its backgrounds, but leaves those in an SVG. */

@media (forced-colors: active) {
  /* A spent key is struck through. */
  .keys .spent { position: relative }
  .keys .spent svg { opacity: 0.3 }
  .keys .spent::after { content: ""; position: absolute; inset: 50% 0 auto; border-top: 2px solid; rotate: 45deg }

  /* These are pictures, like the ship, so they keep their own colors. */
  .day-strip::before, .red-mark, .diagram svg { forced-color-adjust: none }
  .diagram svg { background: var(--paper) }
  .diagram .note, .station:not(.allowed) text { fill: var(--ink) }

  .chalk-box [aria-pressed="true"], .secret-day [aria-current] { forced-color-adjust: none; background: Highlight; color: HighlightText }
  .secret-day [aria-current] time { color: inherit }
}
