.fields { display: flex; flex-wrap: wrap; gap: 0.5rem; }
label { flex: 2 1 9rem; min-width: 0; }
label:has(input) { flex: 1 1 5rem; }
input, select { width: 100%; min-width: 0; }
