.settings { display: grid; grid-template: auto auto / 1fr auto; grid-auto-flow: column; gap: 0.15rem 0.75rem; }
label { display: flex; align-items: center; gap: 0.5rem; white-space: nowrap; }
select { width: auto; }

/* A hint wraps to the width of its control. */
small { contain: inline-size; font-size: 0.75rem; }
