.trial { margin-top: 0.6rem; }
.trial-row { display: grid; grid-template-columns: 19rem repeat(5, minmax(0, 1fr)); gap: 0.5rem; }

.who {
  display: grid;
  grid-template-columns: 3fr 2fr;
  align-content: start;
  gap: 0.5rem;
  margin-right: 0.5rem;
}

.trial-day { display: grid; grid-template-rows: auto 1fr; gap: 0.5rem; }
label { min-width: 0; gap: 0.2rem; font-size: 0.8rem; }
input, select { width: 100%; min-width: 0; }

.answer { padding: 0.45rem 0.6rem; border-radius: 8px; background: var(--secondary); }
.answer p { margin: 0; font-size: 0.78rem; line-height: 1.4; }

.answer .outcome {
  display: flex;
  align-items: center;
  gap: 0.25rem;
  font-size: 0.9rem;
  font-weight: 700;
}

.yes { background: var(--success-soft); color: var(--success); }
.in-doubt { background: var(--warning-soft); color: var(--warning); }
.no { background: var(--destructive-soft); }
.no .outcome { color: var(--destructive); }

@media (max-width: 66rem) {
  .trial-row { grid-template-columns: repeat(auto-fit, minmax(8rem, 1fr)); }
  .who { grid-column: 1 / -1; margin: 0; }
}
