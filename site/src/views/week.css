/* The tabs stay in view, so that an edit far down the page shows its effect at once. */
.week {
  position: sticky;
  top: 0;
  z-index: 20;
  display: grid;
  grid-template-columns: repeat(5, minmax(0, 1fr));
  gap: 0.6rem;
  padding: 0.5rem 0;
  overflow: visible;
  border: 0;
  box-shadow: none;
  background: var(--paper);
}

.week :global([role="tab"]) {
  display: grid;
  grid-template-columns: minmax(0, 1fr);
  align-content: start;
  gap: 3px;
  height: auto;
  margin: 0;
  padding: 0.5rem 0.75rem 0.65rem;
  border: 1px solid var(--border);
  border-radius: var(--radius);
  background: var(--card);
  color: var(--foreground);
  white-space: normal;
}

.week :global([role="tab"][aria-selected="true"]) {
  border-color: var(--foreground);
  box-shadow: inset 0 0 0 1px var(--foreground);
}

.heading {
  display: flex;
  flex-wrap: wrap;
  align-items: baseline;
  justify-content: space-between;
  gap: 0 0.5rem;
  margin-bottom: 0.2rem;
}

.day-status { font-size: 0.8rem; font-weight: 600; }
.strip { position: relative; height: 5px; }
.in-use { border-radius: 3px; background: color-mix(in srgb, var(--room) 40%, transparent); }
.over { background: var(--warning-mark); }
.short { background: var(--short); }

@media print { .week { position: static; } }

@media (max-width: 48rem) {
  .week { gap: 0.25rem; }

  .week :global([role="tab"]) {
    padding: 0.35rem 0.3rem;
    grid-template-rows: 1fr;
    align-content: stretch;
  }

  .heading { display: grid; justify-content: center; align-self: start; }
  .day-status { font-size: 0.7rem; line-height: 1.15; }
}
