/* The panels below the ship. */

.desk {
  display: grid;
  grid-template: clamp(15.5rem, 29dvh, 21rem) / minmax(0, 1fr) 17rem 25rem;
  font-variant-numeric: tabular-nums;
}

.desk > section { display: flex; flex-direction: column; gap: 0.35rem; min-height: 0; padding: 0.6rem 1rem }
.desk > section + section { border-left: 1px solid #ddceab }
.desk h2 { margin: 0; font: bold 1.2rem var(--font-heading) }
.desk p { margin: 0 }

/* The balance diagram */
.diagram svg { flex: 1; width: 100%; min-height: 0; font-size: 12px; user-select: none }
.diagram .note { fill: #77654c; font-size: 10.5px; font-weight: normal }
.diagram .track { fill: #e6d9ba }
.diagram .doubt { fill: #f0a18a; transition: translate 0.35s, width 0.35s }
.station { stroke: #a8977a; text-anchor: middle }
.station text { fill: #77654c; stroke: none; font-weight: bold }
.station.allowed { stroke: var(--signal); stroke-width: 2 }
.station.allowed text { fill: var(--signal) }
.needle { fill: var(--signal); transition: translate 0.35s }
.needle text { fill: white; font-weight: bold; text-anchor: middle }
.balance-beam { transition: rotate 0.9s cubic-bezier(0.3, 1.8, 0.5, 1) }
.balance-beam .bar { fill: #6b4228 }
.cord { stroke: #a8977a }
.pivot { fill: var(--brass); stroke: #6b4228; stroke-width: 2.5 }

.weight { cursor: pointer; text-anchor: middle }
.weight rect { fill: var(--paper); stroke: #b5a585; stroke-dasharray: 3 2 }
.weight text { fill: #77654c }
.weight.doubtful rect { fill: #fffaf0; stroke: var(--signal) }
.weight.doubtful text { fill: #a5301c }
.weight.inspected rect { fill: var(--brass); stroke: #6b4228; stroke-dasharray: none; animation: hang 0.45s ease-in }
.weight.inspected text { fill: var(--ink); font-weight: bold }
.weight.chosen rect { stroke: var(--ink); stroke-width: 2.5; stroke-dasharray: none }

@keyframes hang { from { translate: 0 -70px; opacity: 0 } }

/* The reckoning */
.reckoning dl { display: grid; flex: 1; align-content: space-evenly; gap: 0; margin: 0 }
.reckoning dl > div { display: flex; justify-content: space-between; gap: 0.5rem }
.reckoning dd { margin: 0 }
.reckoning .total { padding-top: 0.2rem; border-top: 1px solid var(--ink); font-weight: bold }
.reckoning .total dt { color: inherit; font-weight: inherit }

.verdict {
  padding: 0.35rem;
  border: 2px solid;
  border-radius: var(--radius);
  color: var(--signal);
  font: bold 1.2rem var(--font-heading);
  text-align: center;
}

/* The compartment's card */
.compartment { background: #fffaf0 }
.compartment header { display: flex; align-items: baseline; justify-content: space-between; gap: 0.5rem }
.compartment footer { display: flex; gap: 0.5rem }
.compartment footer button { flex: 1 1 auto }
.contents { flex: 1; min-height: 1.5rem; margin: 0; padding: 0; overflow-y: auto; list-style: none }
.contents li, .moment { display: flex; justify-content: space-between; gap: 0.5rem; margin: 0 }
.contents b { font-weight: normal; white-space: nowrap }
.contents small { color: #77654c }
.moment { padding-top: 0.2rem; border-top: 1px solid var(--ink) }
.chalk-box { display: flex; align-items: center; gap: 0.5rem }
.chalk-box > span { flex: 1 }
.chalk-box small { color: #77654c; white-space: nowrap }
.chalk-box [aria-pressed="true"] { background: var(--night); color: white }
.prompt { display: grid; justify-items: center; gap: 0.4rem; margin: auto; color: #77654c; text-align: center }
.prompt svg { width: 2rem; height: 2rem }
.miss { padding: 0.25rem 0.5rem; border-radius: var(--radius); background: #fbdccf; color: #8d2a17; line-height: 1.25 }

/* The outcome */
.outcome h2 { color: var(--signal); font-size: 1.5rem }
.outcome p { line-height: 1.3 }
.outcome footer { display: flex; gap: 0.5rem }
.outcome footer button { flex: 1 1 auto }
.stars { display: grid; flex: 1; align-content: center; margin: 0; padding: 0; list-style: none }
.stars li { display: flex; align-items: center; gap: 0.4rem; margin: 0; color: #77654c; line-height: 1.25 }
.stars .earned { color: inherit; font-weight: bold }
.stars .earned svg { fill: var(--brass) }

/* His secret day */
.secret-day { background: #fffaf0 }
.secret-day header { display: flex; align-items: center; justify-content: space-between }
.secret-day ol { flex: 1; min-height: 0; margin: 0; padding: 0; overflow-y: auto; list-style: none }
.secret-day li { margin: 0 }
.secret-day li button { display: flex; align-items: baseline; justify-content: start; gap: 0.6rem; width: 100%; padding: 0.15rem 0.4rem; border-radius: 4px; text-align: start; white-space: normal }
.secret-day time { color: #77654c }
.secret-day [aria-current] { background: #fbe6ab }
