header { display: flex; flex-wrap: wrap; align-items: center; justify-content: space-between; gap: 0.25rem; }
.kept { --tone: var(--primary); }
.kept:has(.mark) { --tone: var(--warning-mark); }
.actions { display: flex; }
.copy { margin-top: 0.65rem; }

.printed-plans { margin-top: 0.6rem; break-inside: avoid; }
dl { display: block; margin: 0; font-size: 0.85rem; }
dl > div { display: grid; grid-template-columns: 7rem minmax(0, 1fr); margin-top: 0.35rem; }
dt { font-weight: 700; }
dd { grid-column: 2; margin: 0; }
dd p { display: inline; margin-left: 0.5rem; }

@media screen { .printed-plans { display: none; } }
