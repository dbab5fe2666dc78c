.roll { position: relative; height: clamp(325px, 29vw, 475px); overflow: hidden; border-radius: 8px; background: #14324b; user-select: none; }

.keyboard { height: 100%; }
.keyboard div { display: flex; align-items: center; height: 4%; padding-left: 5px; border-bottom: 1px solid #0e273d; color: var(--muted-foreground); font-size: 10px; }
.keyboard .black { background: #0e273d; }

/* The background repeats on each beat, with a fainter line for the pulse between. */
.grid {
  position: absolute;
  inset: 0 0 0 26px;
  background-image: linear-gradient(to right, #fff3 1px, transparent 1px 50%, #fff1 50% calc(50% + 1px), transparent 0);
  cursor: crosshair;
  touch-action: none;
}

.note, .playhead { position: absolute; pointer-events: none; }
.note { display: flex; align-items: center; height: 4%; padding-left: 3px; border-right: 1px solid var(--card); border-radius: 4px; background: currentColor; }
.note span { color: var(--background); font-size: 10px; font-weight: 700; }
.culprit { background: var(--harsh); outline: 1px dashed #fff; }
.playhead { height: 100%; border-top: 3px solid; background: color-mix(in srgb, currentColor 10%, transparent); }

/* A finger needs taller rows, and has to be able to scroll past them, or zoom in on them. */
@media (pointer: coarse) {
  .roll { height: 525px; }
  .grid { touch-action: pan-y pinch-zoom; }
}
