.spine { stroke: white; stroke-width: calc(var(--hair) * 1.2); }
.hover { stroke: rgb(255 255 255 / 0.55); }
.cursor { stroke: white; stroke-width: 1.6; }
.fill-end { stroke: var(--filled); stroke-width: 1.6; }

.fill-path {
  stroke: var(--filled);
  stroke-width: calc(var(--hair) * 1.6);
  stroke-dasharray: calc(var(--hair) * 4) calc(var(--hair) * 2);
}

.tag circle { fill: var(--well); stroke: var(--kind); }
.tag text { fill: var(--kind); font-size: 10.5px; font-weight: 700; text-anchor: middle; dominant-baseline: central; }
.faint { opacity: 0.5; }
.tag { cursor: pointer; }
