.masthead { grid-area: masthead; display: flex; flex-wrap: wrap; align-items: center; gap: 8px; }
.masthead > :global(svg) { width: 26px; height: 26px; margin-inline-start: 4px; color: var(--primary-text); }
h1 { margin: 0; font-size: 1.15rem; }

#drive-name {
  max-width: 14rem;
  padding-inline-start: 10px;
  border-inline-start: 1px solid var(--border);
  overflow: hidden;
  text-overflow: ellipsis;
  white-space: nowrap;
}

.actions { display: flex; flex-wrap: wrap; gap: 6px; margin-inline-start: auto; }
