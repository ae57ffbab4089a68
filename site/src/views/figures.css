.figures { display: flex; flex: 1; margin: 0; }
.figures > div { padding: 0 var(--inset, 1.5rem); border-left: 1px solid #ffffff24; white-space: nowrap; }
.figures:has(#cancel-count) { --inset: 0.75rem; }
dt, dd { margin: 0; font-size: 0.75rem; font-weight: 400; color: #a9bdd1; }
dt + dd { font-size: 1.2rem; font-weight: 650; line-height: 1.25; color: white; }
.alarm dt + dd { color: #ff9d94; }
.link { font: inherit; color: inherit; text-decoration: underline; }

@media (width < 1200px) {
  .figures { order: 1; flex-basis: 100%; }
  .figures > div:first-child { padding-left: 0; border: 0; }
}

@media (width < 860px) {
  .figures { display: grid; grid-template-columns: 1fr 1fr; gap: 0.5rem; }
  .figures > div { padding: 0; border: 0; white-space: normal; }
  dt + dd { font-size: 1rem; }
}
