.merger { --tone: var(--success-mark); }

.suggestions .merger { align-content: start; }

.suggestions .findings {
  display: grid;
  grid-template-columns: repeat(auto-fill, minmax(min(17rem, 100%), 1fr));
  column-gap: 1.25rem;
}

/* It stays in view from the top of the timeline to the last suggestion. */
.preview {
  position: sticky;
  bottom: 0.6rem;
  z-index: 10;
  align-self: center;
  display: flex;
  flex-wrap: wrap;
  align-items: center;
  gap: 0.4rem 0.75rem;
  padding: 0.55rem 0.9rem;
  border: 2px solid var(--primary);
  border-radius: var(--radius);
  background: var(--card);
  box-shadow: 0 4px 16px rgb(0 0 0 / 20%);
}

.preview p { flex: 1 1 auto; margin: 0; font-size: 0.85rem; }

@media print { .preview { position: static; order: -1; box-shadow: none; } }
