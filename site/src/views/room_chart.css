.room-chart { padding: 0.5rem 0 0.6rem; border-top: 1px solid var(--border); }

.about {
  display: grid;
  align-content: center;
  justify-items: start;
  gap: 0.15rem 0.6rem;
  padding-right: 0.6rem;
}

.about > * { margin: 0; }
h3 { color: var(--room); font-size: 1.2rem; overflow-wrap: anywhere; }
h3 small { margin-left: 0.5rem; font: 0.75rem var(--font-sans); white-space: nowrap; }
.present { font-size: 0.8rem; color: var(--muted-foreground); overflow-wrap: anywhere; }

.need {
  padding: 0.1rem 0.5rem;
  border-radius: 5px;
  background: var(--secondary);
  font-size: 0.85rem;
  font-weight: 600;
}

.need.is-short { background: var(--short); color: var(--card); }

.drawing { position: relative; display: grid; align-content: end; gap: 2px; }
.steps { position: relative; height: 2.6rem; margin-top: 1rem; }
.steps .headcount { top: auto; min-width: 1px; }
.steps .over { z-index: 1; min-width: 4px; }

.count {
  position: absolute;
  inset: auto 0 100%;
  text-align: center;
  font-size: 0.68rem;
  line-height: 1.1rem;
  color: var(--room);
}

@container (max-width: 13px) { .count { visibility: hidden; } }

@media screen and (max-width: 48rem) {
  .about { grid-template-columns: 1fr auto; padding: 0; }
  .need { grid-area: 1 / 2; align-self: center; }
}
