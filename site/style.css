@import "stet/look";

@palette { color: #2f55c8; gray: warm; buttons: ink }

:root {
  --radius: 10px;
  --font-heading: "Iowan Old Style", "Palatino Linotype", Georgia, serif;
  --font-price: ui-monospace, "SF Mono", Menlo, Consolas, "Liberation Mono", monospace;
  --gutter: max(1rem, (100vw - 76rem) / 2);

  --night: #10122b;
  --desk: light-dark(#f4eddd, #16161d);
  --paper: light-dark(#fffdf6, #20202a);
  --rule: light-dark(#e3dbc6, #393946);
  --graphite: light-dark(#3b3a45, #d9d7e3);
  --yellow: #ffc533;
  --hot: light-dark(#c42f1c, #ff8b78);
  --hot-wash: light-dark(#ffe4dc, #4a2420);
  --cold: light-dark(#1a5fc0, #8dbcff);
  --cold-wash: light-dark(#dfecff, #1d3150);
  --good: light-dark(#19733f, #6fdc9a);
}

html, body { background: var(--desk) }

h2 { font-family: var(--font-heading) }

.shop-acme { --shop: #ef5b4c }
.shop-blotto { --shop: #4f8ff7 }
.shop-cedar { --shop: #35a865 }
.shop-doodle { --shop: #f58f29 }
.shop-etch { --shop: #a273f0 }
.shop-folio { --shop: #1fb5c4 }
.shop-gumbo { --shop: #f277b5 }
.shop-hexa { --shop: #b3b92e }
.shop-inky { --shop: #8792ad }

.price { font-family: var(--font-price); font-variant-numeric: tabular-nums }

/* A form that reads as a sentence, with fields for its blanks. */
.sentence { display: flex; flex-wrap: wrap; align-items: center; gap: .5rem }
.sentence select { width: auto }
.problem { margin: 0; color: var(--hot); font-size: .875rem }

/* A piece of paper that lies across the whole desk. */
.sheet {
  grid-column: 1 / -1;
  padding: .9rem 1.1rem 1.1rem;
  border: 1px solid var(--rule);
  border-radius: var(--radius);
  background: var(--paper);
}

.sheet > h2 { margin: 0 0 .6rem; font-size: 1.25rem }
