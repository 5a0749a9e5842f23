.stage { display: flex; padding: 0; overflow: hidden; background: var(--well); }

.surfaces {
  flex: none;
  flex-direction: column;
  gap: 4px;
  padding: 8px;
  margin: 0;
  border: 0;
  border-inline-end: 1px solid var(--border);
  box-shadow: none;
  background: var(--card);
  overflow: auto;
}

.surfaces :global([role="tab"]) {
  display: grid;
  flex: none;
  justify-items: center;
  gap: 2px;
  height: auto;
  padding: 6px;
  margin: 0;
  border: 1px solid transparent;
  border-radius: var(--radius);
  box-shadow: none;
  font-size: 0.72rem;
}

.surfaces :global([aria-selected="true"]) { border-color: var(--ring); background: var(--selected); }

.thumbnail { width: 58px; height: 58px; fill: none; }
.thumbnail circle { stroke: #2a3346; stroke-width: 31; }
.thumbnail path { stroke: var(--kind); stroke-width: 2.4; stroke-linecap: round; }
.thumbnail .dimmed { opacity: 0.35; }

.deck { display: flex; flex: 1; flex-direction: column; min-width: 0; }

.turntable {
  container-type: size;
  position: relative;
  display: flex;
  flex: 1;
  padding: 0;
  margin: 0;
  overflow: clip;
}

.tools { position: absolute; top: 8px; right: 8px; display: grid; justify-items: end; gap: 4px; pointer-events: none; }
.tools > :global(*) { pointer-events: auto; }
.scribe[aria-pressed="true"] { background: #ff6f5e; color: var(--well); }

#readout {
  position: absolute;
  top: 6px;
  left: 6px;
  max-width: calc(100% - 8rem);
  margin: 0;
  padding: 4px 8px;
  border-radius: 6px;
  background: rgb(11 14 20 / 0.85);
  color: var(--muted-foreground);
  font-size: 0.78rem;
  line-height: 1.35;
  pointer-events: none;
}

#readout b { display: block; color: var(--foreground); }

.swatch { color: var(--kind, var(--margin)); font-weight: 600; }

@media (max-width: 700px) {
  .stage { flex-direction: column; }
  .surfaces { flex-direction: row; border-inline-end: 0; }
  .deck { flex: none; }
  .turntable { flex: none; aspect-ratio: 1 / 1.25; }
}
