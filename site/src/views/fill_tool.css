#fill-in[aria-pressed="true"] { background: var(--filled); color: var(--well); }

#fill-tool { display: grid; gap: 4px; padding: 8px; border-top: 1px solid var(--border); background: var(--card); }
.choices, .outcome { display: flex; align-items: center; gap: 8px; }
button, .segmented { flex: none; }

label {
  display: flex;
  flex: 1;
  align-items: center;
  gap: 5px;
  min-width: 0;
  color: var(--muted-foreground);
  font-size: 0.8rem;
  font-weight: 400;
}

input { width: 100%; min-width: 0; height: 2rem; min-height: 0; padding: 0 6px; color: var(--foreground); }

/* It has room for its longest message, so that the platter holds still between two clicks. */
#proposal { display: flex; flex: 1; align-items: center; min-height: 3.9em; margin: 0; font-size: 0.85rem; line-height: 1.3; }

@media (max-width: 700px) {
  label { flex-direction: column; align-items: stretch; gap: 2px; }
  .choices { align-items: end; }
}
