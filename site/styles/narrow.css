/* How the page gives way as the window narrows. */

@media (max-width: 1199px) {
  .masthead .wide-only { display: none }
}

/* Where the desk's three panels don't fit side by side, they stack, and the page scrolls. */
@media (max-width: 1099px) {
  .game { grid-template-rows: auto auto clamp(16rem, 42dvh, 30rem) auto auto; align-content: start; height: auto; min-height: 100dvh }
  .desk { grid-template: 16.5rem auto / 17.5rem minmax(0, 1fr) }
  .desk > .diagram { grid-area: 2 / 1 / auto / -1; border-top: 1px solid #ddceab }
  .diagram svg { flex: none }
}

@media (max-width: 959px) {
  .masthead h1 { font-size: 1.15rem }
  .masthead nav button { padding-inline: 0.5rem }

  .timeline { flex-wrap: wrap }
  .day-strip { flex-basis: 100%; order: -1 }
  .clock { flex: 1 }
}

@media (max-width: 759px) {
  .masthead { gap: 0 0.5rem; padding-inline: 0.7rem }
  .masthead h1 { flex: 1 }
  .score { flex-basis: 100%; flex-wrap: wrap; justify-content: space-between; gap: 0 0.5rem; order: 1 }
  .advice { font-size: 0.9rem; line-height: 1.3 }
  .game { grid-template-rows: auto auto clamp(15rem, 34dvh, 24rem) auto auto }

  .timeline { justify-content: space-between; gap: 0.1rem 0.3rem; padding-inline: 0.7rem }
  .clock { flex: none }
  .timeline > button { padding-inline: 0.5rem }
  .timeline > button .wide-only { display: none }

  .desk { grid-template: none / minmax(0, 1fr) }
  .desk > section + section { border-top: 1px solid #ddceab; border-left: 0 }
  .desk > .compartment { order: -1; min-height: 15.5rem }
  /* A long list scrolls, so the card grows only if the news of a locker needs it to. */
  .contents { contain: size }
  .desk > .secret-day { height: 16rem }
  .desk > .diagram { grid-area: auto; order: 1; padding-inline: 0.2rem }
  .diagram svg { font-size: 15px }
  .station { font-size: 18px }
  .station .note { display: none }
  .diagram .note { font-size: 13px }

  dialog.notebook { padding-inline: 0.75rem }
  .notebook :is(p, th, td, td button) { font-size: 0.875rem }
}

@media (max-width: 359px) {
  .score { font-size: 0.875rem }
  .keys { font-size: 1rem }
}
