.room-name { color: var(--room); font-weight: 600; }
.part { display: block; font-size: 0.85rem; line-height: 1.35; font-variant-numeric: tabular-nums; }

.sheet-grid :global(:is(td, th)) { padding-inline: 0.6rem; vertical-align: middle; }
.sheet-grid :global(td.wrap) { padding-block: 0.3rem; border-left: 1px solid var(--border); }
.sheet-grid :global(td.wrap:has(input)) { padding: 0; }

/* A click gives the grid the focus. If that scrolled it into view, the click would become a drag
   to another row. With this margin it already fills the window, so nothing moves. */
.sheet-grid:hover, .sheet-grid:hover :global(table) { scroll-margin-block: 100vh; }

@media print {
  .sheet-grid :global(:is(td, th)) { height: auto; padding: 0.15rem 0.35rem; font-size: 0.75rem; }
  .sheet-grid :global(td.wrap) { min-width: 5rem; }
  .sheet-grid :global(:is(td, th):last-child) { display: none; }
  .part { font-size: 0.75rem; }
}

@media screen { .sheet-grid { max-height: min(32rem, 70vh); } }
