header {
  display: flex;
  flex-wrap: wrap;
  align-items: center;
  justify-content: space-between;
  gap: 0.5rem 1rem;
  padding: 1rem 0 0.3rem;
}

hgroup { display: block; }
h1 { margin: 0; font-size: 1.7rem; }
hgroup p { margin: 0; color: var(--muted-foreground); font-size: 0.85rem; overflow-wrap: anywhere; }
header .row { --gap: 0.35rem; }

@media (max-width: 30rem) { header .primary { flex: 1; } }
