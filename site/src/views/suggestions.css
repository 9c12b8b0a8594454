.merger { --tone: var(--success-mark); }

.preview {
  display: flex;
  align-items: center;
  gap: 0.75rem;
  margin-bottom: 0.75rem;
  padding: 0.45rem 0.75rem;
  border-radius: 8px;
  background: var(--selected);
}

.preview p { flex: 1; margin: 0; font-size: 0.85rem; }
