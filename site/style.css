@import "stet/look";

/* Red oxide primer, on the warm grays of a workshop. */
@palette { color: #a8431f; gray: warm }

:root {
  --radius: 8px;
  --font-heading: "Rockwell", "Roboto Slab", "Bitter", Georgia, serif;
}

h1, h2, p, dd, small { overflow-wrap: anywhere }
.shell > header { background: #221c19 }
.brand { font-family: var(--font-heading); font-size: 1.2rem }
.signed-in, .two-lines { line-height: 1.3 }
.signed-in small, .two-lines small {
  display: block;
  color: var(--muted-foreground);
  font-weight: 400;
}
.two-lines > :first-child { font-weight: 600 }
p.empty {
  max-width: none;
  padding-block: 4rem;
  border: 2px dashed var(--border);
  border-radius: var(--radius);
}
.badge.steel { color: light-dark(#27506e, #b3d3ea); background: light-dark(#e1edf5, #1e3342) }

/* The first screen */
.piles[role=tablist] {
  display: grid;
  grid-template-columns: repeat(6, 1fr);
  gap: .5rem;
  border: 0;
  box-shadow: none;
  overflow: visible;
}
.piles [role=tab] {
  display: grid;
  justify-content: start;
  justify-items: start;
  align-content: start;
  gap: 0;
  height: auto;
  padding: .7rem .9rem;
  border: 1px solid var(--border);
  border-radius: var(--radius);
  background: var(--card);
  box-shadow: none;
  text-align: start;
  white-space: normal;
}
.piles [role=tab][aria-selected=true] {
  border-color: var(--primary);
  box-shadow: inset 0 -3px var(--primary);
}
.piles strong { color: var(--foreground); font-size: 1.6rem; line-height: 1.2 }
@media (max-width: 48rem) { .piles[role=tablist] { grid-template-columns: repeat(3, 1fr) } }

.gate-cards {
  display: grid;
  grid-template-columns: repeat(auto-fill, minmax(17rem, 1fr));
  gap: 1rem;
  padding: 0;
  list-style: none;
}
.gate-cards li {
  position: relative;
  display: grid;
  gap: .5rem;
  align-content: start;
  justify-items: start;
  margin: 0;
}
.gate-cards li > * { margin: 0 }
.gate-cards :is(.width, .height) { display: none }
.gate-cards li:hover { border-color: var(--primary) }
.gate-cards a { color: inherit; text-decoration: none }
.gate-cards a::after { content: ""; position: absolute; inset: 0 }

/* An order */
.workbench {
  display: grid;
  grid-template-columns: minmax(0, 1fr) 21rem;
  grid-template-rows: auto 1fr;
  gap: 1rem;
  align-items: start;
}
.workbench > .panel { grid-area: 1 / 2 / span 2 }
.workbench hgroup p { font-size: .85rem }
@media screen and (max-width: 56rem) {
  .workbench { grid-template-columns: minmax(0, 1fr); grid-template-rows: none }
  .workbench > .panel { grid-area: auto }
}

.workbench .input { padding-inline-end: .7rem }
.ways label { display: flex; align-items: center; gap: .5rem; padding-block: .2rem }
.ways .rise { margin-inline-start: auto; white-space: nowrap }
.way { font-weight: 600 }
.customer-picker { display: grid; gap: .4rem }
.customer-picker label *:has(input), .customer-picker input { width: 100% }
.customer-picker > button { justify-self: start }

/* On a phone the zoom buttons would cover the gate, so they go under it. */
@media (max-width: 40rem) { .zoomed .drawing { margin-bottom: 3rem } }

.figures { display: grid; grid-template-columns: 1fr; gap: 0 }
.figures > div {
  display: flex;
  align-items: baseline;
  justify-content: space-between;
  gap: 1rem;
  padding-block: .35rem;
  border-top: 1px solid var(--border);
}
.figures dd, .width-sum dd {
  margin: 0;
  font-weight: 600;
  font-variant-numeric: tabular-nums;
  white-space: nowrap;
}
.figures dd { flex: none; max-width: 55%; text-align: end; white-space: normal }
.figures dt, .figures .blank, .width-sum dt { color: var(--muted-foreground); font-weight: 400 }
.width-sum { display: flex; flex-wrap: wrap; gap: .5rem 0 }
.width-sum dt { font-size: .8rem }
.width-sum > div { position: relative; display: block }
.width-sum > div:not(.total) { padding-inline-end: 2rem }
.width-sum > div:not(.total)::after {
  content: "+";
  position: absolute;
  inset-inline-end: .65rem;
  bottom: 0;
  color: var(--muted-foreground);
}
.width-sum > div:nth-last-child(2)::after { content: "=" }
.width-sum .total dd { color: var(--primary-text) }

.signature > div {
  flex-wrap: nowrap;
  min-height: 2.75rem;
  padding-bottom: .35rem;
  margin-bottom: .25rem;
  border-bottom: 1px solid var(--muted-foreground);
}
.signature button { flex: none }
.signature button.primary { flex: 1 }
.ink {
  color: light-dark(#1f3d7a, #a9c4f5);
  font: italic 1.35rem/1.2 Georgia, serif;
  overflow-wrap: anywhere;
}

.message-form {
  display: grid;
  grid-template-columns: 1fr auto;
  gap: .5rem;
  align-items: end;
  max-width: none;
  margin: 0;
}
.timeline { padding: 0; list-style: none }
.timeline li {
  position: relative;
  display: grid;
  justify-items: start;
  gap: .15rem;
  margin: 0 0 0 .3rem;
  padding: 0 0 1rem 1.1rem;
  border-inline-start: 2px solid var(--border);
}
.timeline li:last-child { padding-bottom: 0; border-color: transparent }
.timeline li::before {
  content: "";
  position: absolute;
  inset: .25rem auto auto -6px;
  width: 10px;
  height: 10px;
  border-radius: 50%;
  background: var(--muted-foreground);
}
.timeline li > * { margin: 0 }
.timeline .setback { color: var(--destructive) }
.timeline .setback::before { background: currentColor }
.timeline .message p {
  padding: .5rem .75rem;
  border-radius: var(--radius);
  background: var(--muted);
  white-space: pre-wrap;
}
.timeline .change { color: var(--muted-foreground) }
.timeline li > button { margin-top: .25rem }
.timeline .needs { font-style: italic }
.going-back table { width: 100%; table-layout: fixed }
.going-back :is(th, td), .going-back :is(th, td) * { white-space: normal }
.going-back .restored { font-weight: 700 }

/* The cutting list */
.pieces tbody tr > * { font-size: 1.05rem }
.pieces .cut-to { font-weight: 700 }
.pattern {
  display: grid;
  grid-template-columns: 2.5rem minmax(0, 1fr) 7rem;
  gap: .15rem .5rem;
  align-items: center;
}
.pattern small { text-align: end }
.stock {
  display: flex;
  flex-wrap: wrap;
  border: 1px solid var(--border);
  background: repeating-linear-gradient(45deg, var(--border) 0 2px, transparent 2px 7px);
}
.stock span {
  min-width: max-content;
  padding: .3rem 2px;
  border-inline-end: 2px solid var(--card);
  background: #4d5a63;
  color: white;
  font-size: .8rem;
  text-align: center;
  print-color-adjust: exact;
}
.marks {
  display: grid;
  grid-template-columns: repeat(auto-fill, minmax(4.75rem, 1fr));
  gap: .35rem;
  padding: 0;
  counter-reset: bar;
}
.marks li {
  display: flex;
  justify-content: space-between;
  align-items: baseline;
  margin: 0;
  padding: .25rem .45rem;
  border: 1px solid var(--border);
  border-radius: 4px;
  font-weight: 600;
  font-variant-numeric: tabular-nums;
  counter-increment: bar;
}
.marks li::before {
  content: counter(bar);
  color: var(--muted-foreground);
  font-size: .7rem;
  font-weight: 400;
}
@media screen and (max-width: 40rem) {
  .pattern { grid-template-columns: 2.5rem minmax(0, 1fr) }
  .pattern small { grid-column: 2 }
}

@media print {
  .screen-only, .workbench :is(.button, button), .shell > header { display: none }
  .workbench { grid-template-columns: minmax(0, 1fr) 15rem }
  .figures > div:has(.blank) { display: none }
  /* A printer may leave out the background, which is all that sets a warning apart. */
  .alert.warning { border: 2px solid; font-weight: 700 }
}

/* The drawings keep their daylight in dark mode, so that black iron stands out. */
.drawing {
  display: block;
  width: 100%;
  height: auto;
  border-radius: 6px;
  background: #e4eff2;
  fill: #2a2320;
  font-weight: 600;
  print-color-adjust: exact;
}
.drawing .wall { fill: #f2cf87 }
.drawing .skirting { fill: #e2a377 }
.drawing .post { fill: #c9704a }
.drawing .cap { fill: #9b4a2c }
.drawing .ground { fill: #c8bba8 }
.drawing .scraping { fill: #c01f28; opacity: .85 }
.drawing .dimension, .drawing .outline {
  fill: none;
  stroke: #2a2320;
  vector-effect: non-scaling-stroke;
}
.drawing .outline { stroke: #c01f28; stroke-width: 2 }
.drawing .level, .drawing .outline { stroke-dasharray: 5 5 }
.drawing.unmeasured { display: grid; place-items: center; aspect-ratio: 70 / 42; color: #6c858d }
.drawing.unmeasured svg { width: 3rem; height: 3rem }

/* Signing in */
.plain-frame > :not(.welcome) { width: 100%; max-width: 30rem; margin-inline: auto }
.welcome {
  display: grid;
  grid-template-columns: 3fr 2fr;
  gap: 1.5rem 3rem;
  align-items: center;
  padding-top: 3vh;
}
.welcome > :first-child h1 { font-size: clamp(1.7rem, 4vw, 2.6rem) }
.welcome > :first-child p { font-size: 1.05rem }
@media (max-width: 48rem) {
  .welcome { grid-template-columns: 1fr; padding-top: 0 }
  .welcome .drawing { display: none }
}

.sign-in { width: 100%; max-width: 24rem; margin-inline: auto }
.signed-out { visibility: hidden }
.sign-in-again { width: 26rem; border: 0; background: none; box-shadow: none }
.sign-in-again[open] { display: grid; gap: 1rem }
.sign-in-again > .row { order: -1 }
.sign-in-again::backdrop { background: var(--background) }
fieldset[name=code] { display: contents }
