.details { display: flex; flex-direction: column; height: 100%; }
.tab-row { flex: none; margin: 0; padding: 0.25rem 1rem 0; background: var(--card); }
.tab-body { flex: 1; grid-auto-rows: max-content; margin: 0; display: grid; grid-template-columns: minmax(0, 1fr); align-content: start; gap: 1rem; padding: 1rem; overflow: auto; }
