@import "stet/look";

@palette { color: #1d6f68; gray: warm }

:root {
  --radius: 10px;
  --font-heading: "Iowan Old Style", "Palatino Linotype", Palatino, Georgia, "Liberation Serif", serif;
  --paper: light-dark(#f7f3ea, #151412);
  --short: light-dark(#d92d20, #ff5252);
}

html { scroll-padding-top: 6rem; }
html, body { background: var(--paper); }
main { max-width: 88rem; margin: 0 auto; padding: 0 clamp(0.6rem, 2.2vw, 2rem) 3rem; }

/* src/views/room_color.stet gives these out, and says how many there are. Red is kept for
   shortages, so no room has it. */
.room-0 { --room: light-dark(#96660a, #e2b350); }
.room-1 { --room: light-dark(#1d7a70, #56c2b4); }
.room-2 { --room: light-dark(#4560b5, #93a8f2); }
.room-3 { --room: light-dark(#8a4aa6, #cd9be4); }
.room-4 { --room: light-dark(#55781c, #a3c765); }
.room-5 { --room: light-dark(#59687a, #a9b7c8); }

/* A single minute has to be visible however long the day is. */
.bar {
  position: absolute;
  top: 0;
  bottom: 0;
  min-width: 4px;
  box-sizing: border-box;
  container-type: inline-size;
}

.caption {
  display: block;
  padding-left: 0.25rem;
  overflow: hidden;
  font-size: 0.68rem;
  line-height: 1rem;
  white-space: nowrap;
  text-overflow: ellipsis;
}

@container (max-width: 36px) { .caption { visibility: hidden; } }

/* The timeline and its key share these marks. */
.track-row { display: grid; grid-template-columns: var(--label-width) minmax(0, 1fr); }
.lane { position: relative; height: 1rem; }

.headcount {
  border-top: 2px solid var(--room);
  background: color-mix(in srgb, var(--room) 14%, var(--card));
}

.headcount.over {
  --room: var(--short);
  background: repeating-linear-gradient(45deg, var(--warning-mark) 0 2px, var(--warning-soft) 2px 5px);
}

.covered { border-radius: 3px; background: var(--room); color: var(--card); }

.missing {
  z-index: 1;
  border-radius: 2px;
  outline: 2px solid color-mix(in srgb, var(--short) 45%, transparent);
  outline-offset: 1px;
  background: var(--short);
  color: var(--card);
  font-weight: 700;
}

.spare { border: 1px dashed var(--room); border-radius: 3px; }

.on-break {
  background: repeating-linear-gradient(135deg, var(--input) 0 1px, transparent 1px 4px);
}

.panel {
  min-width: 0;
  padding: 1rem 1.5rem 1.1rem 1.25rem;
  border: 1px solid var(--border);
  border-radius: var(--radius);
  background: var(--card);
}

.panel-heading {
  display: flex;
  flex-wrap: wrap;
  align-items: center;
  justify-content: space-between;
  gap: 0.5rem 1rem;
  margin-bottom: 0.75rem;
}

.panel-heading .row { --gap: 0.4rem; }

.day { display: flex; flex-direction: column; gap: 0.6rem; margin: 0.1rem 0 0; padding: 0; }
.day-layout { display: grid; grid-template-columns: minmax(0, 1fr); gap: 0.6rem; }

.day aside { display: flex; flex-wrap: wrap; gap: 0.6rem; }
.day aside .panel { flex: 1 1 17rem; padding: 0.85rem 1rem; }
.first-steps ol { margin: 0.6rem 0; }
h2 { margin: 0; font-size: 1.25rem; }
.hint { margin: 0.15rem 0 0; font-size: 0.82rem; color: var(--muted-foreground); }

/* The lists of shortages, mergers and early leaves. */
.findings { margin: 0; padding: 0; list-style: none; }

.findings li {
  display: grid;
  grid-template-columns: minmax(0, 1fr) auto;
  align-items: center;
  gap: 0.1rem 0.5rem;
  margin: 0.65rem 0 0;
  padding-left: 0.65rem;
  border-left: 3px solid var(--tone);
}

.findings p {
  grid-column: 1 / -1;
  margin: 0;
  font-size: 0.82rem;
  line-height: 1.35;
  color: var(--muted-foreground);
}

.findings .title {
  justify-self: start;
  font-weight: 700;
  text-align: start;
  overflow-wrap: anywhere;
}

.shortage { --tone: var(--short); }
.overflow { --tone: var(--warning-mark); }

/* The side takes its height from the timeline and the suggestions, so that no list can leave a hole
   under them. If its lists don't fit, the last gives up its room first. */
@media screen and (width > 66rem) {
  .day-layout { grid-template: auto 1fr / minmax(0, 1fr) 21rem; }

  .day aside {
    grid-area: 1 / 2 / span 2;
    flex-flow: column;
    min-height: 32rem;
    contain: size;
  }

  .day aside .panel { flex: initial; overflow-y: auto; scrollbar-width: thin; }
  .day aside .closing-plan { flex: none; }
  .day aside .early-leaves { flex: 1 1 0; min-height: 11rem; }
}

@media screen and (max-width: 48rem) {
  .track-row { grid-template-columns: minmax(0, 1fr); }
  .panel { padding: 0.8rem 1rem; }
}

@media print {
  :root { --paper: white; print-color-adjust: exact; }
  main { padding: 0; }
  .screen-only { display: none; }

  /* An open form would blank out the whole sheet. */
  dialog[open] { display: none; }

  .day .panel { break-inside: avoid; }
}
