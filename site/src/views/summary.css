section { display: grid; gap: 8px; }
p, ul, dl, dd { margin: 0; padding: 0; }

.total { color: var(--muted-foreground); line-height: 1.1; }
.total strong { color: var(--foreground); font-size: 1.9rem; letter-spacing: -0.02em; }
#filled { color: var(--kind); line-height: 1.1; }

.kinds { display: grid; grid-template-columns: repeat(3, 1fr); gap: 6px; list-style: none; }

.kinds li {
  margin: 0;
  padding-top: 4px;
  border-top: 3px solid var(--kind);
  color: var(--muted-foreground);
  font-size: 0.8rem;
  line-height: 1.25;
}

.kinds strong { display: block; color: var(--kind); font-size: 1.15rem; }

.ledger { display: grid; grid-template-columns: 1fr; gap: 1px; }
.ledger div { display: flex; justify-content: space-between; align-items: baseline; }
.ledger dt, .ledger dd { color: var(--muted-foreground); font-size: 0.85rem; font-weight: 400; }
.ledger .sum * { color: var(--foreground); font-size: 1rem; font-weight: 650; }

.gauge { height: 8px; border-radius: 4px; background: var(--accent); overflow: hidden; }
.gauge div { height: 100%; background: var(--margin); transition: width 200ms; }
.gauge.over div { background: var(--destructive); }

.outcome { display: grid; gap: 4px; color: var(--muted-foreground); font-size: 0.85rem; }
