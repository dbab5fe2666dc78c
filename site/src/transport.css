.transport { display: grid; grid-template-columns: auto 1fr; align-items: center; gap: 0.25rem 1.25rem; padding: 0.75rem 1rem; }
.controls { --gap: 0.6rem; }
.primary { min-width: 8rem; min-height: 2.75rem; font-size: 1.05rem; }
.caption { display: flex; justify-content: space-between; gap: 1rem; font-size: 0.8rem; }
.clock { font-variant-numeric: tabular-nums; white-space: nowrap; }

@media (width < 600px) {
  .transport { grid-template-columns: 1fr; }
  .controls { display: flex; flex-flow: row wrap; align-items: center; justify-content: space-between; }
}
