.outline { display: flex; flex-direction: column; height: 100%; background: var(--card); }
header { display: flex; align-items: center; min-height: 2.6rem; padding: 0 0.5rem 0 1rem; }
h2 { flex: 1; margin: 0; font-size: 1rem; }
.rows { flex: 1; min-height: 8rem; padding: 0.25rem 0.5rem; }

.legend {
  display: grid;
  grid-template-columns: 1fr auto 4.5rem;
  padding: 0.4rem 1rem;
  border-block: 1px solid var(--border);
  font-size: 0.75rem;
  color: var(--muted-foreground);
}
.legend :last-child { text-align: right; }

.line { display: flex; flex: 1; align-items: center; gap: 0.5rem; min-width: 0; }
.name { overflow: hidden; text-overflow: ellipsis; white-space: nowrap; }
.stage { font-weight: 600; }
.weight, .date { flex: none; text-align: right; font-variant-numeric: tabular-nums; }
.weight { margin-left: auto; }
.date { width: 4rem; color: var(--muted-foreground); }

@media (width < 860px) {
  .outline { height: auto; border-bottom: 1px solid var(--border); }
  .rows { flex: none; max-height: 45dvh; }
}
