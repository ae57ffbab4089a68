.to-cancel { display: grid; gap: 0.5rem; padding: 1rem; border: 1px solid var(--crane); }
h2 { margin: 0; font-size: 1.1rem; }
ul { max-height: 40dvh; margin: 0; overflow: auto; }
li { align-items: start; }
li > div { overflow-wrap: anywhere; }
li small { white-space: normal; }
