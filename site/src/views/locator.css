.locator { position: relative; display: flex; align-items: center; gap: 8px; margin-inline-start: auto; }

label {
  display: flex;
  align-items: center;
  gap: 5px;
  color: var(--muted-foreground);
  font-size: 0.8rem;
  font-weight: 400;
}

input { width: 3.6rem; height: 1.7rem; min-height: 0; padding: 0 6px; color: var(--foreground); }
input.short { width: 2.2rem; }
input:invalid { border-color: var(--destructive); }
#find { width: 5.8rem; }
.equals { color: var(--muted-foreground); }

/* The message lies over the line, so that the fields hold still while someone types. */
#locator-problem { position: absolute; z-index: 1; top: 100%; margin: 4px 0 0; font-size: 0.85rem; }
#locator-problem:not(:empty) { padding: 4px 10px; border-radius: 6px; background: var(--destructive-soft); }

@media (max-width: 700px) {
  .locator { order: 2; align-items: end; width: 100%; margin-block: 6px; }
  label { flex: 1; flex-direction: column; align-items: stretch; gap: 2px; min-width: 0; }
  label:has(#find) { flex: 1.6; }
  input, input.short, #find { width: 100%; height: 2.2rem; }
  .equals { line-height: 2.2rem; }
}
