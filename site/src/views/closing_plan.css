header { display: flex; flex-wrap: wrap; align-items: center; justify-content: space-between; gap: 0.25rem; }
.kept { --tone: var(--primary); }
.kept:has(.mark) { --tone: var(--warning-mark); }
.actions { display: flex; }

.printed-plans { margin-top: 0.6rem; break-inside: avoid; }
dl { display: grid; grid-template-columns: repeat(5, minmax(0, 1fr)); gap: 0.75rem; margin: 0.4rem 0 0; }
dt { font-weight: 700; }
dd, dd p { margin: 0.2rem 0 0; font-size: 0.75rem; overflow-wrap: anywhere; }
dd .badge { white-space: normal; }

@media screen { .printed-plans { display: none; } }
