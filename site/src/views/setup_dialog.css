.lines { display: grid; gap: 0.4rem; }
.lines h3 { margin: 0; font-size: 1rem; }
.lines .link { justify-self: start; font-size: 0.85rem; }
.line, .ages { display: flex; align-items: center; gap: 0.4rem; white-space: nowrap; }
.line > input, .ages { flex: 1; width: 0; min-width: 0; }

.line .figure {
  flex: none;
  width: 3.1rem;
  min-width: 0;
  padding-inline: 0.2rem;
  text-align: center;
}
