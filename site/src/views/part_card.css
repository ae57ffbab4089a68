.part { display: grid; gap: 0.75rem; padding: 1rem; }
header { display: flex; align-items: center; gap: 0.25rem; }
h2, h3 { flex: 1; margin: 0; overflow-wrap: anywhere; }
h2 { flex-basis: 7.5rem; font-size: 1.1rem; }
.buttons { display: flex; flex-wrap: wrap; gap: 0.25rem; }
h3 { font-size: 0.875rem; }
dl { display: grid; grid-template-columns: 7.5rem minmax(0, 1fr); gap: 0.45rem 0.5rem; align-items: baseline; margin: 0; }
dt, dd { margin: 0; }
dt, small, .when { font-weight: 400; color: var(--muted-foreground); }
small { display: block; }
select { width: 100%; }

.journey { margin: 0; padding: 0; }
.journey li { display: grid; grid-template-columns: 8rem 1fr; margin: 0; }
.journey div { position: relative; padding: 0 0 0.4rem 1rem; }
.journey div::before, .journey li:not(:last-child) div::after { content: ""; position: absolute; top: 0.45em; background: var(--primary); }
.journey div::before { left: 0; width: 8px; height: 8px; border-radius: 50%; }
.journey div::after { left: 3px; width: 2px; height: 100%; opacity: 0.3; }
