.timeline { position: relative; height: 5.5rem; border-radius: 6px; }
.timeline:has(:focus-visible) { outline: 2px solid var(--primary); }

svg, .place { position: absolute; inset: 0; width: 100%; height: 100%; margin: 0; }
svg { overflow: visible; }
.place { opacity: 0; cursor: pointer; appearance: none; }
.place::-webkit-slider-thumb { width: 2px; appearance: none; }
.place::-moz-range-thumb { width: 2px; border: 0; }

.heard { fill: var(--card); opacity: 0.5; }
.playhead { stroke: #fff; stroke-width: 2; vector-effect: non-scaling-stroke; }
