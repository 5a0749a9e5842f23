@import "stet/look";

@palette { color: #6f9bff; gray: cool }

:root {
  --font-size: 14px;
  --well: #0b0e14;
  --margin: #9d84ff;
  font-variant-numeric: tabular-nums;
}

/* Each kind of defect has one color, wherever it's drawn. */
.kind-scratch { --kind: #ff6f5e; }
.kind-arc { --kind: #ffc94d; }
.kind-spot { --kind: #4fdcea; }

.bench {
  display: grid;
  grid-template:
    "masthead masthead masthead" auto
    "totals stage findings" minmax(0, 1fr)
    "line line line" auto
    / 15rem minmax(0, 1fr) clamp(25rem, 29vw, 32rem);
  gap: 8px;
  height: 100dvh;
  min-height: 42rem;
  padding: 8px;
}

.panel {
  min-width: 0;
  padding: 12px;
  border: 1px solid var(--border);
  border-radius: 10px;
  background: var(--card);
}

.stage { grid-area: stage; }

.totals { grid-area: totals; display: grid; align-content: start; gap: 12px; overflow: auto; }
.totals > * + * { padding-top: 12px; border-top: 1px solid var(--border); }

.findings { grid-area: findings; display: flex; flex-direction: column; gap: 8px; min-height: 0; }

#defects {
  --row-background: var(--card);
  flex: 1;
  min-height: 0;
  margin: 0;
  padding: 0;
  border: 1px solid var(--border);
  border-radius: 10px;
  background: var(--card);
  font-size: 0.85rem;
}

#defects :is(td, th) { height: 2.1rem; padding: 0 8px 0 0; }
#defects :is(td, th):first-child { padding-inline-start: 12px; }
