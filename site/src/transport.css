.transport { padding: 0.75rem 1rem; }
.primary { min-width: 8rem; }
