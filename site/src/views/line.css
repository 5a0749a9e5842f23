.number-line { grid-area: line; padding-block: 6px 8px; }

header { display: flex; flex-wrap: wrap; align-items: center; gap: 0 12px; margin-bottom: 4px; }
h2 { margin: 0; font-size: 0.95rem; }
p { margin: 0; font-size: 0.85rem; }
.zoom-buttons { display: flex; }
ol, li { margin: 0; padding: 0; list-style: none; }

.ticks { position: relative; height: 1.3rem; color: var(--muted-foreground); font-size: 0.75rem; }
.ticks li { position: absolute; padding: 1px 4px 0; box-shadow: inset 1px 0 #6b7a96; }
.ticks .last { translate: -100%; box-shadow: inset -1px 0 #6b7a96; }

/* Among many labels, one that's turned inward would run into the one before. */
.ticks .last:nth-child(n + 7) { display: none; }

#overview {
  position: relative;
  height: 10px;
  margin-top: 2px;
  border-radius: 5px;
  background: var(--well);
  overflow: hidden;
  cursor: grab;
  touch-action: none;
}

#overview div { position: absolute; height: 100%; min-width: 6px; border-radius: 5px; background: #46536e; }

@media (max-width: 700px) {
  .ticks li:nth-child(even), .ticks .last { display: none; }
  #line-range { order: 1; width: 100%; }
  .zoom-buttons { margin-inline-start: auto; }
  #overview { height: 18px; }
}
