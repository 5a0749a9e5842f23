@import "stet/look";

@palette { color: #6f9bff; gray: cool }

:root {
  --font-size: 14px;
  --well: #0b0e14;
  --margin: #9d84ff;
  --filled: #8fe388;
  font-variant-numeric: tabular-nums;
}

/* Each kind of defect has one color, wherever it's drawn, and so do filled sectors. */
.kind-scratch { --kind: #ff6f5e; }
.kind-arc { --kind: #ffc94d; }
.kind-spot { --kind: #4fdcea; }
.kind-filled { --kind: var(--filled); }

.bench {
  display: grid;
  grid-template:
    "masthead masthead masthead" auto
    "totals stage findings" minmax(0, 1fr)
    "line line line" auto
    / 15rem minmax(0, 1fr) clamp(25rem, 29vw, 32rem);
  gap: 8px;
  height: 100dvh;
  min-height: 42rem;
  padding: 8px;
}

.panel {
  min-width: 0;
  padding: 12px;
  border: 1px solid var(--border);
  border-radius: 10px;
  background: var(--card);
}

.stage { grid-area: stage; }

.totals { grid-area: totals; display: grid; align-content: start; gap: 12px; overflow: auto; }
.totals > * + * { padding-top: 12px; border-top: 1px solid var(--border); }

.findings { grid-area: findings; display: flex; flex-direction: column; gap: 8px; min-height: 0; }
.findings:has(#fills) { overflow-y: auto; }
.findings:has(#fills) #defects { min-height: 4.5rem; }

#defects {
  --row-background: var(--card);
  position: relative;
  flex: 1;
  min-height: 0;
  margin: 0;
  padding: 0;
  border: 1px solid var(--border);
  border-radius: 10px;
  background: var(--card);
  font-size: 0.85rem;
}

/* The columns share whatever width there is. */
#defects table { width: 100% !important; min-width: 0 !important; }
#defects :is(col, th) { width: auto !important; }
#defects :is(col, th):first-child { width: 27% !important; }
#defects :is(col, th):nth-child(2) { width: 19% !important; }
#defects :is(col, th):nth-child(3) { width: 21% !important; }
#defects :is(col, th):nth-child(4) { width: 15% !important; }
#defects th:not([aria-sort$="ending"]) svg { display: none; }
#defects :is(td, th) { height: 2.1rem; padding: 0 8px 0 0; }
#defects :is(td, th):first-child { padding-inline-start: 12px; }

/* On a tablet the totals go below, so that both pictures are still in sight at once. */
@media (max-width: 1150px) {
  .bench {
    grid-template:
      "masthead masthead" auto
      "stage findings" clamp(24rem, 100dvh - 16rem, 52vw)
      "line line" auto
      "totals totals" auto
      / minmax(0, 1fr) 25rem;
    height: auto;
  }

  .totals { grid-template-columns: repeat(auto-fit, minmax(13rem, 1fr)); gap: 20px 28px; }
  .totals > * { align-content: start; }
  .totals > * + * { padding-top: 0; border-top: 0; }
}

@media (max-width: 880px) {
  /* The toasts keep clear of Dismiss, which floats in their corner. */
  .toasts { --toasts-inset: auto 16px 64px auto; }

  .bench { grid-template: "masthead" "stage" "line" "findings" "totals" / minmax(0, 1fr); }
  .stage { height: calc(min(80vw, 60dvh) + var(--tool-height, 0rem)); }
  .stage:has(#fill-tool) { --tool-height: 7.5rem; }
  #defects { flex: none; max-height: 19rem; }
}

@media (max-width: 700px) {
  .stage { height: auto; }
}
