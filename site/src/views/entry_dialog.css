.field-row { display: flex; flex-wrap: wrap; gap: 0.5rem; }
.field-row > label { flex: 1 1 5.5rem; min-width: 0; }
.field-row > .grows { flex: 2 1 11rem; }
.field-row :is(input, select) { width: 100%; min-width: 0; }
.apart { margin-inline-end: auto; }

.day-fields { display: grid; gap: 0.4rem; }
.day-fields .link { justify-self: end; font-size: 0.85rem; }
