.gauge { display: grid; gap: 0.2rem; min-width: 7.5rem; font-variant-numeric: tabular-nums; }
.track { height: 6px; overflow: hidden; border-radius: 3px; background: var(--border); }
.fill { height: 100%; background: var(--good); transition: width 0.2s; }
.over .fill { background: var(--bad); }
.over b { color: var(--bad); }
