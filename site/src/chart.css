.chart {
  position: relative;
  container-type: inline-size;
  background: radial-gradient(ellipse at center, #17566e, #0f3a55 55%, #0b2a44);
  user-select: none;
}

svg { display: block; width: 100%; }
.afloat { position: absolute; inset: 0; pointer-events: none; }

.wave, .leg, .arrow { fill: none; stroke: #bfe6f5; stroke-width: 1.5; stroke-linecap: round; }
.wave { opacity: 0.1; }
.leg { opacity: 0.3; stroke-dasharray: 1 7; }
.arrow { opacity: 0.55; stroke-width: 2; }

.shoal { fill: #5fd3ea; opacity: 0.14; }
.sand { fill: #dcc592; }
.grass { fill: #4f9470; }
.tower { fill: #f8f3e6; }
.stripes { fill: #23405e; }
.lamp { fill: #ffe08a; }
.flash { opacity: 0; }

.ring { fill: currentColor; fill-opacity: 0.08; stroke: currentColor; stroke-opacity: 0.55; stroke-width: 1.5; }
.ring.alone { stroke-opacity: 1; stroke-width: 4; }

.discord { fill: none; stroke: var(--harsh); stroke-width: 2.5; stroke-linejoin: round; }
.discord.chosen { stroke-width: 4.5; }
svg:has(> .chosen) .discord:not(.chosen) { stroke-width: 1.5; opacity: 0.45; }

@media (prefers-reduced-motion: no-preference) {
  .flash { animation: flash 0.5s ease-out; }
}

@keyframes flash {
  from { opacity: 0.55; }
}
