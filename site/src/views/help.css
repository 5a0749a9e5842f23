.help { width: min(50rem, 100vw - 2rem); max-width: none; }
.halves { display: grid; grid-template-columns: repeat(auto-fit, minmax(min(18rem, 100%), 1fr)); gap: 0 2rem; }

h2 { outline: none; }
h3 { margin: 12px 0 4px; font-size: 0.95rem; }
p { margin: 0 0 8px; color: var(--muted-foreground); }
b { color: var(--kind, var(--margin)); }
