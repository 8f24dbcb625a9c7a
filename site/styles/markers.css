/* What the search adds to the picture of the ship. */

.frame-number { font-size: 32px; font-weight: bold; text-anchor: middle }
.frame-number circle { fill: #6b422830; transition: fill 0.3s }
.frame-number text { fill: #6b4228 }
.frame-number.allowed circle { fill: var(--signal); stroke: #fff6dc; stroke-width: 3 }
.frame-number.allowed text { fill: #fff6dc }

.band {
  fill: none;
  stroke: #ff5a3c;
  stroke-width: 7;
  pointer-events: none;
  transition: translate 0.35s, width 0.35s;
}

.hotspot { cursor: pointer; outline: none }
.hotspot .edge { fill: none; stroke-width: 5 }
.hotspot:hover .edge { stroke: #ffffff90 }
.hotspot[aria-pressed="true"] .edge { stroke: #ffe066 }
.hotspot:focus-visible .edge { stroke: white; stroke-dasharray: 10 6 }

.tag path { fill: #fff6dc; stroke: var(--signal); stroke-width: 2 }
.tag text { fill: #a5301c; font: bold 20px var(--font-sans); text-anchor: middle }
.seal circle { fill: var(--brass); stroke: var(--ink); stroke-width: 1.5; animation: stamp 0.3s ease-out }
.seal path { fill: none; stroke: var(--ink); stroke-width: 3; stroke-linecap: round }

@keyframes stamp { from { scale: 3; opacity: 0 } }

.chalk { fill: none; stroke: white; stroke-width: 6; stroke-linecap: round }
.chalk-ring { stroke: #9dfbb4 }
.chalk-edge { stroke: #1d1720; stroke-width: 11 }
.chalk.faint { opacity: 0.42 }

.candle { fill: #f3e3b5 }
.wisp { fill: none; stroke: #dfe0ec; stroke-width: 5; stroke-linecap: round }

.paw { fill: var(--ink) }
.paw .halo { fill: #fff6dcd0 }

/* The stowaway, once he's revealed */
.culprit .body { stroke: var(--ink); stroke-width: 0.8; transition: scale 0.2s, translate 0.2s }
.culprit .crouched { scale: 0.88; translate: 0 -4px }
.startled .body { animation: startle 0.5s 0.6s ease-out }
.spotlight { fill: #ffe9a840; stroke: #ffe066; stroke-width: 2.5 }
.trail { fill: none; stroke: #ffe066; stroke-width: 6; stroke-linecap: round }
.speech path { fill: white; stroke: var(--ink); stroke-width: 1.5 }
.speech text { fill: var(--ink); font-size: 17px; font-weight: bold; text-anchor: middle }

@keyframes startle { 40% { translate: 0 -18px; scale: 1.15 } }
