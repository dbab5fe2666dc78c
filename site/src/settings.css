.settings { display: flex; flex-wrap: wrap; gap: 0.4rem 0.75rem; }
.settings > div { flex: auto; }
label { display: flex; align-items: center; gap: 0.5rem; min-height: 2.25rem; white-space: nowrap; }
select { width: auto; }

/* A hint wraps to the width that its control is given. */
small { display: block; contain: inline-size; font-size: 0.75rem; }
