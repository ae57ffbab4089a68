.advice {
  display: grid;
  gap: 0.35rem;
  padding: 0.75rem 1rem;
  border: 1px solid color-mix(in oklab, var(--bad) 35%, var(--card));
  border-radius: var(--radius);
  background: color-mix(in oklab, var(--bad) 7%, var(--card));
}
p { margin: 0 0 0.15rem; }
b { color: var(--bad); }
button { justify-content: start; height: auto; text-align: left; white-space: normal; }
button:not(:hover) { background: var(--card); box-shadow: 0 0 0 1px var(--border); }
