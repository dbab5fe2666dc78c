.course { display: grid; grid-template-columns: repeat(auto-fill, minmax(5.75rem, 1fr)); gap: 0.5rem; }
.course :global(li) { position: relative; display: block; margin: 0; padding: 0; border: 0; background: none; }
.course :global(li > button:not(.phrase)) { position: absolute; z-index: 1; top: 2px; right: 2px; }

.phrase { display: grid; grid-template-columns: 100%; width: 100%; padding: 0.35rem 0.5rem; border: 1.5px solid transparent; border-radius: 8px; background: var(--muted); text-align: left; }
.phrase[aria-pressed="true"] { border-color: currentColor; }
.phrase svg { width: 100%; height: 2.25rem; fill: currentColor; }
