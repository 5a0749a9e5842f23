.plot {
  position: relative;
  height: clamp(5.5rem, 12vh, 9rem);
  border-bottom: 1px solid #6b7a96;
  border-radius: 6px 6px 0 0;
  background: var(--well);
  overflow: hidden;
  user-select: none;
}

#line {
  position: absolute;
  inset: 0;
  width: 100%;
  height: 100%;
  outline-offset: -2px;
  cursor: crosshair;
  touch-action: pan-y;
}

#line:focus:not(:focus-visible) { outline: none; }

.bars { fill: var(--kind); }
.margins { fill: var(--margin); opacity: 0.55; }
.dimmed { opacity: 0.28; }
.range { fill: rgb(130 160 255 / 0.2); stroke: var(--ring); }
.hover { fill: none; stroke: rgb(255 255 255 / 0.45); }
.cursor { fill: none; stroke: white; }
.range, .hover, .cursor { vector-effect: non-scaling-stroke; }

.bands, .bands li { margin: 0; padding: 0; list-style: none; }

.bands li {
  container-type: inline-size;
  position: absolute;
  height: 100%;
  box-shadow: inset 1px 0 rgb(170 195 255 / 0.14);
  color: var(--muted-foreground);
  font-size: 0.75rem;
  line-height: 1.7;
  white-space: nowrap;
}

.bands .shaded { background: rgb(130 160 255 / 0.08); }
.bands span { padding-inline-start: 6px; }
.bands small { font-size: inherit; }

/* A band shows as much of its name as it has room for. */
@container (width < 8.5rem) { .bands small { display: none; } }
@container (width < 3.7rem) { .bands span { display: none; } }
