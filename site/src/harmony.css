.harsh-pairings { --gap: 0.4rem; min-height: 1.75rem; }

h3 { margin-bottom: 0.2rem; font-size: 1.05rem; font-weight: 500; }
.neighbors { margin: 0; padding: 0; }
.neighbors li { display: grid; grid-template-columns: 2.6rem 3rem 1fr; align-items: baseline; margin: 0; }
.neighbors small { font-size: 0.75rem; }

.sweet { color: #7fe0b8; }
.tangy { color: #f5c97a; }
.harsh { color: var(--harsh); }
