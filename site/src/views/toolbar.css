.masthead { grid-area: masthead; display: flex; flex-wrap: wrap; align-items: center; gap: 8px; }
.masthead > :global(svg) { width: 26px; height: 26px; margin-inline-start: 4px; color: var(--primary-text); }
h1 { margin: 0; font-size: 1.15rem; }

/* Its length plays no part in where the bar wraps, so a new name doesn't move the pictures. */
#drive-name {
  flex: 1 1 7rem;
  max-width: 14rem;
  padding-left: 10px;
  border-left: 1px solid var(--border);
  overflow: hidden;
  text-overflow: ellipsis;
  white-space: nowrap;
}

/* An edited name that's too long loses its start, so that its mark stays in sight. */
.edited { direction: rtl; text-align: left; }

.actions { display: flex; flex-wrap: wrap; gap: 6px; margin-inline-start: auto; }

@media (max-width: 700px) {
  h1 { font-size: 1rem; }
  #drive-name { flex: 1; min-width: 4rem; font-size: 0.8rem; }
  .actions { width: 100%; justify-content: space-between; gap: 2px; }
  .actions :global(button:not(.icon)) { padding-inline: 8px; font-size: 0.85rem; }
  .actions :global(button:not(.icon) svg) { display: none; }
  .actions .icon { width: 1.9rem; min-width: 0; }
}
