.roster { margin-top: 0.6rem; padding-bottom: 0.4rem; }
.showing { margin: 0 0 0.5rem; font-size: 0.85rem; font-weight: 600; break-after: avoid; }

.refused :global(.grid-news), .unpicked :global(.grid-news) { visibility: hidden; }
.unpicked :global(td.is-current) { outline: none; }

/* This lies over the grid's own line, so that nothing moves as it comes and goes. */
.unpicked { position: relative; }
.unpicked-note { position: absolute; bottom: 0.4rem; margin: 0; font-size: 0.85rem; font-weight: 600; }
.unpicked:not(:focus-within) .unpicked-note { display: none; }
