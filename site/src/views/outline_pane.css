.outline { display: flex; flex-direction: column; height: 100%; container-type: inline-size; background: var(--card); }
header { display: flex; align-items: center; min-height: 2.6rem; padding: 0 0.5rem 0 1rem; }
h2 { flex: 1; margin: 0; font-size: 1rem; }
.rows { flex: 1; min-height: 8rem; padding: 0.25rem 0.5rem; }

.legend {
  display: grid;
  grid-template-columns: 1fr auto 4.5rem;
  padding: 0.4rem 1rem;
  border-block: 1px solid var(--border);
  font-size: 0.75rem;
  color: var(--muted-foreground);
}
.legend :last-child { text-align: right; }

.line { display: flex; flex: 1; align-items: center; gap: 0.5rem; min-width: 0; }
.name { overflow: hidden; text-overflow: ellipsis; white-space: nowrap; }
.stage { font-weight: 600; }
.weight, .date { flex: none; text-align: right; font-variant-numeric: tabular-nums; }
.weight { margin-left: auto; }
.date { width: 4rem; font-weight: 400; color: var(--muted-foreground); }

.hint {
  margin: 0.75rem;
  padding: 0.75rem 1rem;
  border-radius: var(--radius);
  background: color-mix(in oklab, var(--crane) 16%, var(--card));
}

/* In a narrow pane, a row's badge keeps only its icon, so that the name still fits. */
@container (width < 26rem) {
  .line :global(.badge) { gap: 0; padding: 0.25rem; font-size: 0; }
  .line :global(.badge svg) { width: 0.9rem; height: 0.9rem; }
}

@media (width < 860px) {
  .outline { height: auto; border-bottom: 1px solid var(--border); }
  .rows { flex: none; max-height: 45dvh; }
}
