@import "stet/look";

/* Red oxide primer, on the warm grays of a workshop. */
@palette { color: #a8431f; gray: warm }

:root {
  --radius: 8px;
  --font-heading: "Rockwell", "Roboto Slab", "Bitter", Georgia, serif;
}

h1, h2, p, dd, small { overflow-wrap: anywhere }
.shell > header { background: #221c19 }
.brand { font-family: var(--font-heading); font-size: 1.2rem }
.signed-in, .two-lines { display: grid; line-height: 1.3 }
.signed-in small, .two-lines small { color: var(--muted-foreground); font-weight: 400 }
.badge.steel { color: light-dark(#27506e, #b3d3ea); background: light-dark(#e1edf5, #1e3342) }

/* The first screen */
.piles[role=tablist] { display: grid; grid-template-columns: repeat(6, 1fr); gap: .5rem; border: 0; box-shadow: none; overflow: visible }
.piles [role=tab] { display: grid; justify-content: start; justify-items: start; align-content: start; gap: 0; height: auto; padding: .7rem .9rem; border: 1px solid var(--border); border-radius: var(--radius); background: var(--card); box-shadow: none; text-align: start; white-space: normal }
.piles [role=tab][aria-selected=true] { border-color: var(--primary); box-shadow: inset 0 -3px var(--primary) }
.piles strong { color: var(--foreground); font-size: 1.6rem; line-height: 1.2 }
@media (max-width: 48rem) { .piles[role=tablist] { grid-template-columns: repeat(3, 1fr) } }

.gate-cards { display: grid; grid-template-columns: repeat(auto-fill, minmax(17rem, 1fr)); gap: 1rem; padding: 0; list-style: none }
.gate-cards li { position: relative; display: grid; gap: .5rem; align-content: start; justify-items: start; margin: 0 }
.gate-cards li:hover { border-color: var(--primary) }
.gate-cards a { color: inherit; text-decoration: none }
.gate-cards a::after { content: ""; position: absolute; inset: 0 }

/* Signing in */
.sign-in { width: 100%; max-width: 24rem; margin-inline: auto }
.signed-out { visibility: hidden }
.sign-in-again { width: 26rem; border: 0; background: none; box-shadow: none }
.sign-in-again[open] { display: grid; gap: 1rem }
.sign-in-again > .row { order: -1 }
.sign-in-again::backdrop { background: var(--background) }
fieldset[name=code] { display: contents }
