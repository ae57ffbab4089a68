.weekly { display: grid; gap: 0.5rem; padding: 1rem; border: 1px solid var(--border); }
header { display: flex; flex-wrap: wrap; align-items: center; justify-content: space-between; gap: 0.5rem; }
h2 { margin: 0; font-size: 1.1rem; }
ol { display: flex; margin: 0; padding: 0; overflow-x: auto; font-size: 0.75rem; }
li { display: flex; flex: 1 0 3.6rem; flex-direction: column; justify-content: end; margin: 0; text-align: center; }
li span { padding-top: 0.25rem; border-top: 2px solid var(--border); color: var(--muted-foreground); }
.now span { border-color: var(--primary); font-weight: 700; color: var(--primary-text); }
.slab { width: min(70%, 4rem); margin-inline: auto; background: var(--grade); box-shadow: inset 0 1px var(--card); transition: height 0.2s; }
.thin { box-shadow: none; }
.placed { opacity: 0.35; }
