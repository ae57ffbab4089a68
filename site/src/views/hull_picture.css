svg { display: block; width: 100%; height: auto; cursor: pointer; }
text { fill: #a9bdd1; font-size: 18px; text-anchor: middle; }
.hull :global(.zoomable-frame), .hull :global(.zoomable) { border: 0; background: none; }
footer { display: flex; flex-wrap: wrap; align-items: center; gap: 0.25rem 1.25rem; padding: 0.3rem 1rem; background: #0a1c2f; }
label { display: flex; align-items: center; gap: 0.5rem; font-size: 0.75rem; font-weight: 400; white-space: nowrap; }
input { width: 6rem; }
.hull :global(.zoomable-buttons) { top: 0.5rem; bottom: auto; }
