.number-line { grid-area: line; padding-block: 6px 8px; }

header { display: flex; flex-wrap: wrap; align-items: center; gap: 0 12px; margin-bottom: 4px; }
h2 { margin: 0; font-size: 0.95rem; }
p { margin: 0; font-size: 0.85rem; }
.zoom-buttons { display: flex; margin-inline-start: auto; }
ol, li { margin: 0; padding: 0; list-style: none; }

.plot {
  position: relative;
  height: clamp(5.5rem, 12vh, 9rem);
  border-bottom: 1px solid #6b7a96;
  border-radius: 6px 6px 0 0;
  background: var(--well);
  overflow: hidden;
  user-select: none;
}

#line {
  position: absolute;
  inset: 0;
  width: 100%;
  height: 100%;
  outline-offset: -2px;
  cursor: crosshair;
  touch-action: pan-y;
}

.bars { fill: var(--kind); }
.margins { fill: var(--margin); opacity: 0.55; }

.bands li {
  container-type: inline-size;
  position: absolute;
  height: 100%;
  box-shadow: inset 1px 0 rgb(170 195 255 / 0.14);
  color: var(--muted-foreground);
  font-size: 0.75rem;
  line-height: 1.7;
  white-space: nowrap;
}

.bands .shaded { background: rgb(130 160 255 / 0.08); }
.bands span { padding-inline-start: 6px; }
.bands small { font-size: inherit; }

/* A band shows as much of its name as it has room for. */
@container (width < 8.5rem) { .bands small { display: none; } }
@container (width < 3.7rem) { .bands span { display: none; } }

.ticks { position: relative; height: 1.3rem; color: var(--muted-foreground); font-size: 0.75rem; }
.ticks li { position: absolute; padding: 1px 4px 0; box-shadow: inset 1px 0 #6b7a96; }
.ticks .last { translate: -100%; box-shadow: inset -1px 0 #6b7a96; }

#overview {
  position: relative;
  height: 10px;
  margin-top: 2px;
  border-radius: 5px;
  background: var(--well);
  overflow: hidden;
  cursor: grab;
  touch-action: none;
}

#overview div { position: absolute; height: 100%; min-width: 6px; border-radius: 5px; background: #46536e; }

@media (max-width: 700px) {
  .ticks li:nth-child(even), .ticks .last { display: none; }
  #line-range { order: 1; width: 100%; }
  #overview { height: 18px; }
}
