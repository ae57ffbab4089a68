.lift { display: grid; gap: 0.6rem; padding: 1rem; }
header { display: flex; align-items: center; justify-content: space-between; gap: 0.5rem; }
h2 { margin: 0; font-size: 1.1rem; overflow-wrap: anywhere; }
p { margin: 0; font-size: 0.8rem; }
.hooks { display: grid; grid-template-columns: 1fr 1fr; gap: 1.25rem; }

svg { display: block; width: 100%; height: auto; touch-action: pan-y; user-select: none; }
text { font-size: 12px; font-weight: 700; text-anchor: middle; fill: var(--navy); }
.crane-name { letter-spacing: 0.2em; text-transform: uppercase; }
.girder { fill: var(--crane); }
.leg { fill: #c98410; }
.plumb { stroke: white; stroke-dasharray: 2 4; opacity: 0.7; }

.trolley { --hook: #e8f0f8; cursor: ew-resize; outline: none; }
.trolley.over { --hook: #ff7468; }
.trolley circle, .carriage { fill: var(--hook); }
.rope { fill: none; stroke: var(--hook); stroke-width: 1.6; }
.grip { fill: transparent; }
.trolley:hover .grip { fill: #ffffff18; }
.trolley:focus-visible .grip { stroke: white; }
