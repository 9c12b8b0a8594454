.day-fields { display: grid; gap: 0.4rem; }
.day-fields label { grid-template-columns: 6rem minmax(0, 1fr); align-items: center; }
.day-fields .link { justify-self: end; font-size: 0.85rem; }
