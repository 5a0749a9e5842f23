#unwrapped { --hair: 0.2px; width: 100%; height: 100%; fill: none; }

path { stroke: var(--kind); stroke-width: 0.6; stroke-linecap: round; }
.tracks { stroke: rgb(150 175 230 / 0.4); stroke-width: 0.18; }
.selected { stroke-width: 0.85; }
.dimmed { opacity: 0.45; }

#caption {
  position: absolute;
  inset: 8px 8px auto;
  width: fit-content;
  margin: 0 auto;
  padding: 4px 10px;
  border-radius: 6px;
  background: rgb(11 14 20 / 0.85);
  text-align: center;
}

.segmented { position: absolute; bottom: 8px; left: 8px; }
