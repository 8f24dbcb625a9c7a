/* The clock and its controls. */

.timeline {
  display: flex;
  align-items: center;
  gap: 0.2rem 0.8rem;
  padding: 0.3rem 1rem;
  border-block: 1px solid #cdbb94;
  background: #ecdfc0;
}

.transport { display: flex; gap: 2px }
.clock { min-width: 3.7rem; font: bold 1.5rem var(--font-heading); font-variant-numeric: tabular-nums }
.day-strip { container-type: inline-size; position: relative; flex: 1; height: 2.5rem }

.day-strip::before {
  content: "";
  position: absolute;
  inset: 0.45rem 0 auto;
  height: 0.8rem;
  border-radius: 3px;
  background: linear-gradient(90deg, #f5c99a, #9fd0e8 10% 44%, #f09a68 54%, #27335e 63% 92%, #f5c99a);
}

.hour { position: absolute; bottom: 0; font-size: 0.75rem; color: #6b5a44 }

@container (max-width: 20rem) {
  .hour:nth-child(even) { display: none }
}

/* The slider overhangs by half its thumb, so that the thumb lines up with the strip. */
.day-strip input {
  position: absolute;
  inset: 0 auto auto -5px;
  width: calc(100% + 10px);
  max-width: none;
  height: 1.7rem;
  min-height: 0;
  margin: 0;
  padding: 0;
  appearance: none;
  background: none;
  cursor: ew-resize;
}

.day-strip input::-webkit-slider-runnable-track { height: 100%; background: none }
.day-strip input::-moz-range-track { background: none }

.day-strip input::-webkit-slider-thumb {
  appearance: none;
  width: 10px;
  height: 1.7rem;
  margin: 0;
  border: 2px solid var(--ink);
  border-radius: 4px;
  background: var(--brass);
  box-shadow: none;
}

.day-strip input::-moz-range-thumb {
  box-sizing: border-box;
  width: 10px;
  height: 1.7rem;
  border: 2px solid var(--ink);
  border-radius: 4px;
  background: var(--brass);
  box-shadow: none;
}

.red-mark { position: absolute; top: 0.2rem; width: 2px; height: 1.3rem; margin-left: -1px; background: var(--signal) }
