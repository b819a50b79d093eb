@import "stet/look";

@palette { color: #c8481f; gray: warm }

/* The harbor is in daylight, or under floodlights if the device is in dark mode. */
:root {
  --font-stencil: "Bahnschrift", "DIN Alternate", "Roboto Condensed", "Liberation Sans Narrow", "Arial Narrow", sans-serif;
  --font-hand: Georgia, "Liberation Serif", serif;
  --navy: #16324a;
  --slate: #24493e;
  --yellow: #f6b82b;
  --desk: light-dark(#ebe4d4, #0d1822);
  --paper: light-dark(#fffcf3, #1a2835);
  --rule: light-dark(#d9cfb8, #33475a);
  --ink: light-dark(#1c3fae, #a9c2ff);
  --good: light-dark(#1c7443, #6fd69b);
  --bad: light-dark(#bb2a1b, #ff9183);
  --picked: light-dark(#101c27, #fff);
}

html, body { background: var(--desk) }

.paper {
  background: var(--paper);
  border: 1px solid var(--rule);
  border-radius: 10px;
}

h2 {
  margin: 0;
  font: 700 1rem/1.3 var(--font-stencil);
  letter-spacing: 0.07em;
  text-transform: uppercase;
}

/* Each box has its own paint, and neighbors in a full bay are far apart in hue. */
.paint-0 { --paint: #c9432b }
.paint-1 { --paint: #1f7fae }
.paint-2 { --paint: #cf9011 }
.paint-3 { --paint: #2f8b57 }
.paint-4 { --paint: #8657ad }
.paint-5 { --paint: #de6f24 }
.paint-6 { --paint: #3555a5 }
.paint-7 { --paint: #c94f80 }
.paint-8 { --paint: #14938f }
.paint-9 { --paint: #85962a }
.paint-10 { --paint: #8e2f3f }
.paint-11 { --paint: #66798a }
.paint-12 { --paint: #96603a }
.paint-13 { --paint: #5c6fd6 }
.paint-14 { --paint: #1d6048 }
.paint-15 { --paint: #a8409f }
.paint-16 { --paint: #4e9fc9 }
.paint-17 { --paint: #d9705f }
.paint-18 { --paint: #4c3d7d }
.paint-19 { --paint: #9a8a5c }
