/* Its height is the same for any selection, so that the list below holds still under the pointer. */
#details { display: flex; flex: none; flex-direction: column; gap: 6px; min-height: 11rem; }
@media (pointer: coarse) { #details { min-height: 12rem; } }

header { display: flex; align-items: center; gap: 4px; }
h2 { margin: 0 auto 0 0; font-size: 1.1rem; }
.name { color: var(--kind); }
.badge { vertical-align: 2px; }

p { margin: 0; color: var(--muted-foreground); font-size: 0.85rem; line-height: 1.45; }
header + p { font-size: 0.95rem; }
.hint { margin-top: auto; color: var(--foreground); font-size: 0.95rem; }

footer { display: flex; align-items: center; gap: 8px; margin-top: auto; }
footer p { flex: 1; line-height: 1.15; }
#dismiss { flex: none; }

dl { display: grid; grid-template-columns: 1fr 1fr 1.25fr; gap: 4px 8px; margin: 0; }
dl div { display: block; }
dt { color: var(--muted-foreground); font-size: 0.75rem; font-weight: 400; }
dd { margin: 0; line-height: 1.2; }
.main dd { font-size: 1.3rem; font-weight: 650; }

/* A count of filled sectors takes a column, and not another row. */
dl:has(.kind-filled) { grid-template-columns: repeat(4, auto); }
dl:has(.kind-filled) > :nth-child(7) { grid-column: span 2; }
.kind-filled dd { color: var(--kind); }

/* In a narrow window this panel is a screen below the platter, so the button floats. It would cover
   the buttons of Fill in, so it stays here while that's open. */
@media (max-width: 880px) {
  #dismiss { height: 44px; padding-inline: 16px; font-size: 1rem; }

  #dismiss.floating {
    position: fixed;
    right: 16px;
    bottom: 12px;
    z-index: 5;
    border: 1px solid var(--ring);
    box-shadow: 0 2px 12px rgb(0 0 0 / 0.7);
  }
}
