.gantt { --names: 12rem; display: block; padding: 1rem; overflow-x: auto; }
.plot { position: relative; min-width: 44rem; padding: 1.75rem 0 1.25rem; }
.backdrop { position: absolute; inset: 0 0 0 var(--names); }
.stretch, .tick, .today { position: absolute; }

.closed, .holiday { inset-block: 1.75rem 1.25rem; }
.closed { background: color-mix(in oklab, var(--foreground) 5%, transparent); }
.holiday { background: color-mix(in oklab, var(--crane) 40%, transparent); }
.tick, .today { padding-left: 0.25rem; font-size: 0.75rem; white-space: nowrap; pointer-events: none; }
.tick { inset-block: 0 1.25rem; border-left: 1px solid var(--border); color: var(--muted-foreground); }
.today { inset-block: 1.75rem 0; display: flex; align-items: end; border-left: 2px solid; font-weight: 700; }

/* The rows let the pointer through, so that a holiday behind them can show its name. */
ol { position: relative; margin: 0; padding: 0; pointer-events: none; }
li { display: grid; grid-template-columns: var(--names) 1fr; height: 2.25rem; margin: 0; border-radius: var(--radius); }
li button, .lane > * { pointer-events: auto; }
li button { display: block; overflow: hidden; text-align: left; text-overflow: ellipsis; white-space: nowrap; }
.selected { background: color-mix(in oklab, var(--primary) 12%, transparent); }
.lane { position: relative; }

.work { inset-block: 0.45rem; display: grid; place-content: center; border-radius: 3px; background: #2673ab; font-size: 0.75rem; color: white; }
.work.flagged { background: #c93a34; }
.lead { inset-block: 0.75rem; background: linear-gradient(var(--good) 0 0) center / 100% 2px no-repeat; }
.lane .lead { border-left: 2px solid var(--good); }
.lane .lead::after { content: ""; position: absolute; top: 2px; right: 1px; width: 8px; height: 8px; rotate: 45deg; background: var(--good); }

footer { display: flex; flex-wrap: wrap; justify-content: start; gap: 0.25rem 1.25rem; margin-top: 0.75rem; font-size: 0.75rem; }
footer span { display: flex; align-items: center; gap: 0.4rem; }
footer i { width: 1.25rem; height: 0.75rem; }
