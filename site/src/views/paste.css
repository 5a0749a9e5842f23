.paste { width: min(38rem, 100vw - 2rem); --code-min-height: 11rem; --code-max-height: 40vh; }
.paste :global(.drop-zone) { display: block; padding: 0; border: 0; text-align: start; }
#reading p { margin: 0 0 2px; overflow-wrap: anywhere; }
footer > :global(:first-child) { margin-inline-end: auto; }
