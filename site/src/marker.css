.buoy, .tag { position: absolute; touch-action: none; font-weight: 700; }

.buoy {
  display: grid;
  place-items: center;
  width: max(1.5rem, 3cqw);
  height: max(1.5rem, 3cqw);
  min-height: 0;
  translate: -50% -50%;
  border-radius: 50%;
  color: inherit;
  background: radial-gradient(circle at 35% 25%, #fff8, transparent 60%) currentColor;
  box-shadow: 0 3px 0 #0004;
}

.buoy span { color: var(--background); }
.buoy[aria-pressed="true"] { box-shadow: 0 0 0 2px var(--background), 0 0 0 4px #fff; }

.tag {
  display: flex;
  align-items: center;
  gap: 1px;
  padding: 1px 8px 1px 4px;
  translate: -50% -75%;
  border: 1.5px solid;
  border-radius: 1rem;
  background: var(--card);
  cursor: ns-resize;
}

.tag:hover { background: var(--accent); }

/* This gives a finger more to aim at. */
.tag::before { content: ""; position: absolute; inset: -10px -6px -4px; }

.sign { position: absolute; display: flex; gap: 3px; padding: 0 4px; translate: -50% 5px; border-radius: 4px; background: currentColor; font-size: clamp(10px, 1.4cqw, 14px); font-weight: 700; line-height: 1.15; pointer-events: none; }
.sign span { color: var(--background); }
