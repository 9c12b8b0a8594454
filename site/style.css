@import "stet/look";

@palette { color: #1d6f68; gray: warm }

:root {
  --radius: 10px;
  --font-heading: "Iowan Old Style", "Palatino Linotype", Palatino, Georgia, "Liberation Serif", serif;
  --paper: light-dark(#f7f3ea, #151412);
  --short: light-dark(#d92d20, #ff6b5e);
}

body { background: var(--paper); }
main { max-width: 88rem; margin: 0 auto; padding: 0 clamp(0.6rem, 2.2vw, 2rem) 3rem; }

/* Red is kept for shortages, so no room has it. */
.room-0 { --room: light-dark(#96660a, #e2b350); }
.room-1 { --room: light-dark(#1d7a70, #56c2b4); }
.room-2 { --room: light-dark(#4560b5, #93a8f2); }
.room-3 { --room: light-dark(#8a4aa6, #cd9be4); }
.room-4 { --room: light-dark(#55781c, #a3c765); }
.room-5 { --room: light-dark(#59687a, #a9b7c8); }

/* A single minute has to be visible however long the day is. */
.bar { position: absolute; top: 0; bottom: 0; min-width: 4px; box-sizing: border-box; }
