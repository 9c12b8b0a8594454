.timeline { --label-width: 13rem; min-width: 0; font-variant-numeric: tabular-nums; }
.tracks { position: relative; }
.staff-lanes { padding-top: 0.6rem; border-top: 1px solid var(--border); }

.ruler { align-items: end; }
.clock { font: 700 1.9rem/1.3 var(--font-heading); }
.scale { position: relative; height: 2.4rem; }
.tick { position: absolute; translate: -50%; font-size: 0.75rem; color: var(--muted-foreground); }

/* The slider overhangs by half of its thumb, which then lines up with the cursor. */
.scale input {
  position: absolute;
  bottom: 0;
  left: -8px;
  width: calc(100% + 16px);
  max-width: none;
  height: 18px;
  margin: 0;
}

.cursor-area {
  position: absolute;
  inset: 0 0 0 var(--label-width);
  z-index: 2;
  cursor: col-resize;
  touch-action: pan-y;
}

.grid-line, .cursor {
  position: absolute;
  top: 0;
  bottom: 0;
  width: 1px;
  background: var(--foreground);
}

.grid-line { opacity: 0.07; }

.legend {
  display: flex;
  flex-wrap: wrap;
  gap: 0.2rem 1.1rem;
  margin: 0.9rem 0 0;
  padding: 0;
  list-style: none;
  font-size: 0.78rem;
  color: var(--muted-foreground);
}

.legend li { display: flex; align-items: center; gap: 0.4rem; margin: 0; }
.swatch { width: 1.3rem; height: 0.7rem; }

@media screen and (max-width: 48rem) {
  .timeline { --label-width: 0rem; }
  .tick { font-size: 0.65rem; }
  .cursor { opacity: 0.4; }
}
