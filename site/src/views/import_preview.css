.weights { display: flex; flex-wrap: wrap; gap: 0.25rem 2rem; margin: 0; }
dt { font-size: 0.8rem; color: var(--muted-foreground); }
dd { margin: 0; font-size: 1.1rem; font-weight: 600; font-variant-numeric: tabular-nums; }
.counts { display: flex; flex-wrap: wrap; gap: 0.35rem; }
.counts button:disabled { opacity: 1; color: var(--muted-foreground); border-color: transparent; box-shadow: none; }
.alarm { color: var(--bad); }
.names { border: 1px solid var(--border); border-radius: var(--radius); }
h3 { position: sticky; top: 0; margin: 0; padding: 0.35rem 0.6rem; font-size: 0.8rem; background: var(--muted); }
ul { margin: 0; padding: 0; list-style: none; }
.item { display: flex; flex-wrap: wrap; align-items: baseline; justify-content: space-between; column-gap: 1rem; margin: 0; padding: 0.25rem 0.6rem; }
small { color: var(--muted-foreground); }
