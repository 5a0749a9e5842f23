#fills { flex: none; padding-block: 8px 4px; }
#fills:focus:not(:focus-visible) { outline: none; }
h2 { margin: 0; font-size: 0.95rem; }

/* A long list scrolls, so that it leaves room for the defects. */
ul { max-height: clamp(4.5rem, 14vh, 9rem); margin: 0; overflow-y: auto; font-size: 0.85rem; }
li { min-height: 0; padding: 2px 0; }
li > div { display: block; flex: 1; }
small { display: block; }
