.editor { --gap: 0.65rem; align-content: start; }
header, header .row { --gap: 0.4rem; }
.length { min-width: 3.9rem; text-align: center; font-variant-numeric: tabular-nums; }
.notation { display: grid; gap: 0.35rem; }
.notation input { width: 100%; font-family: ui-monospace, monospace; }
