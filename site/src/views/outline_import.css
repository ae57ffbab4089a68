.problems { margin: 0; padding: 0; list-style: none; }
li { padding: 0.3rem 0; }
li + li { border-top: 1px solid var(--border); }
