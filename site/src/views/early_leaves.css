.leave { --tone: var(--input); }
.saving { line-height: 1.35; overflow-wrap: anywhere; }
.saving span { font-size: 0.82rem; white-space: nowrap; color: var(--muted-foreground); }
