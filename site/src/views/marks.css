.plate {
  fill: color-mix(in oklab, var(--grade) var(--light), var(--navy));
  fill-opacity: 0.88;
  stroke: white;
  stroke-width: 1;
  stroke-linejoin: round;
  transition: fill 0.2s;
}
.plate.dim { fill: color-mix(in oklab, #33526f var(--light), var(--navy)); fill-opacity: 0.42; stroke: #9fc3e670; stroke-width: 0.8; }
.plate.dim:hover { fill-opacity: 0.8; stroke: white; }

.center { pointer-events: none; }
.center circle { fill: white; stroke: white; stroke-width: 3; }
.center path { fill: #111; }

.key { display: flex; flex-wrap: wrap; gap: 0.2rem 0.9rem; margin: 0 auto 0 0; padding: 0; font-size: 0.75rem; }
.key li { display: flex; align-items: center; gap: 0.35rem; margin: 0; }
