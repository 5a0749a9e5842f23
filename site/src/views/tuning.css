section { display: grid; gap: 6px; }
p { display: flex; justify-content: space-between; margin: 0; color: var(--muted-foreground); font-size: 0.85rem; }
b { color: var(--foreground); font-weight: 500; }
input { display: block; width: 100%; height: 1.25rem; min-height: 0; margin: 0; }

@media (pointer: coarse) { input { height: 2rem; } }
