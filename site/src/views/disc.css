circle, path { stroke-width: var(--hair); }
.edge, .clamp { stroke: #6b7a96; }
.zone { stroke: rgb(170 195 255 / 0.16); }
.spindle, .screw { fill: #0c1018; stroke: #4b586f; }
.tick { stroke: #6b7a96; }
.zero { stroke: rgb(200 215 255 / 0.45); }

text {
  fill: var(--muted-foreground);
  font-size: 9.5px;
  text-anchor: middle;
  dominant-baseline: central;
}
