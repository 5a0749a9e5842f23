/* The frame is square like its picture, but lets it spread over the whole stage when zoomed in. */
.platter {
  width: min(100cqw, 100cqh);
  height: min(100cqw, 100cqh);
  position: static;
  margin: auto;
  overflow: visible;
}

.platter :global(.zoomable-frame) { overflow: visible; }

#platter { display: block; width: 100%; height: 100%; fill: none; cursor: crosshair; user-select: none; }

/* --hair is about one pixel, however far the picture is zoomed in. */
.margins { stroke: var(--margin); opacity: 0.32; }
.marks { stroke: var(--kind); }

/* A sector is far smaller than a pixel at first, so each has a bead that keeps it in sight. */
.beads { stroke-width: calc(var(--hair) * 2.6); stroke-linecap: round; }
.kind-spot .beads { stroke-width: calc(var(--hair) * 4.5); }

.dimmed { opacity: 0.45; }
.selected .beads { stroke-width: calc(var(--hair) * 4); }
.selected .kind-spot .beads { stroke-width: calc(var(--hair) * 6); }
#platter .kind-filled .beads { stroke-width: calc(var(--hair) * 1.4); }
#platter .selected .kind-filled .beads { stroke-width: calc(var(--hair) * 3); }
#platter.close .beads { display: none; }
.range { stroke: rgb(130 160 255 / 0.22); }
.grid { stroke: rgb(8 10 16 / 0.55); stroke-width: var(--hair); }

.pad { pointer-events: all; cursor: cell; }
.stroke { stroke: white; stroke-width: calc(var(--hair) * 2); stroke-linejoin: round; }
#platter:has(.pad) { touch-action: none; }
