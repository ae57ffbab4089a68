.impact { padding: 0.6rem 0.75rem 0.75rem 1rem; border-top: 3px solid var(--primary); background: var(--muted); }
header, li > div { display: flex; align-items: center; justify-content: space-between; gap: 0.5rem; }
h2 { margin: 0; font-size: 0.9rem; }
ul { display: grid; gap: 0.4rem; max-height: 28dvh; margin: 0.4rem 0 0; padding: 0; overflow: auto; }
li { display: flex; flex-wrap: wrap; padding: 0.35rem 0.6rem; border-radius: var(--radius); background: var(--card); }
li > div { flex-basis: 100%; }
b { font-weight: 550; }
small { flex: 1 0 50%; font-size: 0.8rem; font-variant-numeric: tabular-nums; }
