.layout-card { display: grid; justify-items: start; gap: 8px; }
#layout { margin: 0; font-size: 0.85rem; line-height: 1.4; }

.fields { display: grid; grid-template-columns: repeat(auto-fit, minmax(8.5rem, 1fr)); gap: 12px; }
.fields input { width: 100%; }
.fields input:invalid { border-color: var(--destructive); }
#draft { min-height: 3em; margin: 0; }
.usual { margin-inline-end: auto; }
