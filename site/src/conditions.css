.key-change { display: flex; align-items: center; justify-content: space-between; gap: 0.5rem; }
.key-change small { display: block; }
select { width: auto; }
