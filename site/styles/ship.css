/* The picture of the ship. */

.stage { container-type: size; position: relative; overflow: hidden }
.sky { position: absolute; inset: 0; width: 100%; height: 100%; max-width: none }
.cloud { animation: drift 90s linear infinite }
.ship { transition: rotate 1.2s ease-in-out }

/* The zoom frame measures the box round the picture, so that box has to be the picture's own shape. */
.stage :has(> .picture) { width: min(100cqw, 300cqh); margin-inline: auto }
.picture { width: 100%; overflow: visible; font-family: var(--font-heading); stroke-linejoin: round; user-select: none }

/* Paints */
.wood { fill: #a9703f }
.dark-wood { fill: #6b4228 }
.pine { fill: #dcae6a }
.brass { fill: var(--brass) }
.copper { fill: #cd7442 }
.iron { fill: #5b646e }
.linen { fill: #fffaf0 }
.sacking { fill: #cdb385 }
.red { fill: #bb4a3a }
.green { fill: #4c8a5b }
.blue { fill: #47759f }
.ink { fill: #2c2630 }
.glass { fill: #dff1f5 }
.flame { fill: #ffd257 }
.window { fill: currentColor }
.line { fill: none }

/* The hull */
.outline { stroke: var(--ink); stroke-width: 3 }
.fin { fill: #b5432e }
.rudder { fill: #f1e4c8 }
.pennant { fill: var(--brass) }
.seam { fill: none; stroke: #4a341f33; stroke-width: 2.5 }
.stripe { fill: none; stroke: var(--brass); stroke-width: 6 }
.hollow { fill: #3b2c28 }
.cut-edge { fill: none; stroke: #8d3423; stroke-width: 7 }
.girder { fill: none; stroke: #6d574a; stroke-width: 3 }
.netting { fill: none; stroke: #6b422855; stroke-width: 2 }
.ship-name { fill: #8d3423; font-size: 24px; font-weight: bold; text-anchor: middle }
.propeller { fill: #6b4228; animation: propeller 0.16s linear infinite alternate }

/* The rooms */
.interior { stroke: var(--ink); stroke-width: 0.8 }
.wainscot { fill: #5a351c26; stroke: none }
.truss { fill: none; stroke: #6b422830; stroke-width: 4 }
.rail { fill: none; stroke: #6f6a62; stroke-width: 2 }
.rim { fill: none; stroke: #4d3a2c; stroke-width: 3 }
.anchor { fill: none; stroke: #444c55; stroke-width: 4; stroke-linecap: round }
.steam { fill: none; stroke: #9c9484; stroke-width: 1.5; stroke-linecap: round }
.locker { fill: #3f8582 }
.beam { fill: #4a2f20 }
.bulkhead { fill: #d3dae0; stroke: var(--ink); stroke-width: 1.5 }
.rivets { stroke: #252b31; stroke-width: 3; stroke-dasharray: 0 11; stroke-linecap: round }
.doorway { stroke: #4a2f2055; stroke-width: 1.5; stroke-dasharray: 3 3 }
.ladder { fill: none; stroke: #9a6420; stroke-width: 2.6 }
.turning { animation: turn 5s linear infinite }
.piston { animation: piston 0.4s ease-in-out infinite alternate }

/* Lamps and people */
.lighting rect { fill: #16246e; opacity: 0; transition: opacity 0.25s }
.empty-room rect { opacity: 0.54 }
.room-name { fill: var(--ink); font-size: 17px; font-weight: bold }
.empty-room .room-name { fill: #e9e6f2 }
.figure { stroke: var(--ink); stroke-width: 0.8; pointer-events: none }
.scarf { fill: #f0382b }
.walking .leg { animation: stride 0.26s ease-in-out infinite alternate }
.walking .leg.other { animation-direction: alternate-reverse }
.still .leg { animation-play-state: paused }
.snore { fill: var(--ink); stroke: none; font-size: 10px; animation: snore 2.4s ease-out infinite }

@keyframes drift { from { translate: 1650px } to { translate: -300px } }
@keyframes stride { from { rotate: -24deg } to { rotate: 24deg } }
@keyframes snore { to { translate: 6px -8px; opacity: 0 } }
@keyframes propeller { to { scale: 1 0.15 } }
@keyframes turn { to { rotate: 360deg } }
@keyframes piston { to { translate: 0 9px } }

@media (prefers-reduced-motion: reduce) {
  .stage * { animation-play-state: paused !important }
}
