.paste { width: min(38rem, 100vw - 2rem); --code-min-height: 11rem; --code-max-height: 40vh; }
.paste-zone { display: contents; color: inherit; font-size: inherit; text-align: start; }
.paste-zone:global(.dropping) .paste { outline: 2px solid var(--primary); }
#reading p { margin: 0 0 2px; overflow-wrap: anywhere; }
footer > :global(:first-child) { margin-inline-end: auto; }
