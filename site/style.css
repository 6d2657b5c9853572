@import "stet/look";

/* The orange of a spark, on the cool grays of steel. */
@palette { color: #c2410c; gray: cool }

.sign-in { width: 100%; max-width: 24rem; margin-inline: auto }
.signed-out { visibility: hidden }
.sign-in-again { width: 26rem; border: 0; background: none; box-shadow: none }
.sign-in-again[open] { display: grid; gap: 1rem }
.sign-in-again > .row { order: -1 }
.sign-in-again::backdrop { background: var(--background) }
fieldset[name=code] { display: contents }

.account-link { display: flex; align-items: center; gap: 0.5rem; color: inherit; text-decoration: none }
.account-link .wide-only { max-width: 12rem; overflow: hidden; text-overflow: ellipsis; white-space: nowrap }
/* On a tablet, a steward's links leave no room for the app's name or their own. */
@media (40rem <= width < 72rem) {
  header:has(a[href="/waiting"]) :is(.brand > span, .account-link .wide-only) { position: absolute; clip-path: inset(50%); width: 1px; overflow: hidden; white-space: nowrap }
}
.form-card { max-width: 34rem }

/* What people type may have no spaces, as in a link, and mustn't push anything out of view. */
h1, h2, td.wrap, .list li > div, dialog p, .alert { overflow-wrap: anywhere }
@media print { td.wrap { min-width: 4rem } }

/* The drawing */
:root {
  --metal: light-dark(#d3d9e1, #2b3139);
  --metal-edge: light-dark(#8b96a4, #66717f);
  --others: light-dark(#4f6783, #5d7796);
  --mine: light-dark(#c2410c, #c8500f);
  --free: light-dark(#11703f, #6fdc9f);
  --free-soft: light-dark(#e6f4ea, #22372f);
}
.drawing { display: block; width: 100%; max-height: 68vh; user-select: none }
.drawing :is(rect, line) { vector-effect: non-scaling-stroke }
.drawing text { text-anchor: middle; dominant-baseline: central; pointer-events: none }
.drawing .name { font-weight: 600 }
.drawing .size { font-size: 0.88em }
.dimension line { stroke: var(--metal-edge) }
.dimension text { fill: var(--muted-foreground) }
.metal { fill: var(--metal); stroke: var(--metal-edge) }
.row-line { stroke: var(--metal-edge); stroke-dasharray: 8 3 2 3 }
.piece { fill: var(--others); stroke: var(--metal); stroke-width: 0.75 }
.piece.mine { fill: var(--mine) }
.piece text { fill: white; stroke: none }
.space rect { fill: var(--free-soft); stroke: var(--free); stroke-dasharray: 4 3 }
.space text { fill: var(--free) }
.sheet-map .space { cursor: pointer }
.sheet-map .space:is(:hover, .chosen) rect { fill: color-mix(in srgb, var(--free) 14%, var(--free-soft)); stroke-width: 2; stroke-dasharray: none }
.space.filling text { visibility: hidden }
.ghost-piece { pointer-events: none }
.ghost-piece rect { fill: color-mix(in srgb, var(--mine) 22%, var(--card)); stroke: var(--mine); stroke-width: 2; stroke-dasharray: 6 3 }
.piece { --outline: color-mix(in srgb, var(--others) 45%, var(--foreground)) }
.piece.mine, .ghost-piece { --outline: color-mix(in srgb, var(--mine) 75%, var(--foreground)) }
:is(.piece, .ghost-piece) .tiny { stroke: var(--outline); stroke-width: 4; stroke-dasharray: none }
.ghost-piece text { fill: var(--foreground) }
.sheet-map { margin: 0 }
/* This keeps the zoom buttons off the metal. */
.sheet-map .drawing { padding-bottom: 2.75rem }
.legend { display: flex; flex-wrap: wrap; gap: 0.25rem 1.25rem; margin: -2rem 8rem 0 0; min-height: 2rem; font-size: 0.85rem; color: var(--muted-foreground) }
.legend span::before { content: ""; display: inline-block; width: 0.8em; height: 0.8em; margin-inline-end: 0.45em; vertical-align: -0.05em }
.legend .mine::before { background: var(--mine) }
.legend .others::before { background: var(--others) }
.legend .free::before { border: 1px dashed var(--free); background: var(--free-soft) }
@media (width < 40rem) {
  .dimension { font-size: 1.25em }
  .sheet-map .space .name { font-size: 1.9em }
  .sheet-map .space .size { display: none }
  .sheet-map .space .name:not(:last-child) { translate: 0 0.6em }
}

/* A sheet's screen */
.workbench { display: grid; grid-template-columns: minmax(0, 1fr) 21rem; gap: 1.5rem 2rem; align-items: start }
@media (width < 56rem) { .workbench { grid-template-columns: minmax(0, 1fr) } }
h1 .badge { vertical-align: middle }
.sheet-note { color: var(--muted-foreground); white-space: pre-line; overflow-wrap: anywhere }
.spaces { display: grid; grid-template-columns: repeat(auto-fill, minmax(min(12rem, 45%), 1fr)); gap: 0.5rem; margin: 0.75rem 0 0; padding: 0; list-style: none }
.spaces button { justify-content: start; gap: 0.65rem; width: 100%; height: auto; padding: 0.4rem }
.spaces button[aria-pressed=true] { border-color: var(--free); background: var(--free-soft) }
.letter { display: inline-grid; place-items: center; flex: none; width: 1.75rem; height: 1.75rem; border: 1px dashed var(--free); border-radius: 3px; color: var(--free) }

.claim-meter p { display: flex; flex-wrap: wrap; justify-content: space-between; align-items: baseline; gap: 0 1rem; margin: 0 0 0.5rem }
.claim-meter span { font-size: 0.875rem; color: var(--muted-foreground) }
.claim-meter .track { position: relative; height: 0.6rem; border-radius: 2px; background: var(--metal) }
.claim-meter .fill { height: 100%; border-radius: 2px; background: var(--others); transition: width 0.3s }
.claim-meter .target { position: absolute; inset-block: -0.2rem; width: 2px; background: var(--foreground) }
.claim-meter.reached .fill { background: var(--success-mark) }
.claim-meter.reached span { color: var(--success); font-weight: 600 }

.fields { display: grid; grid-auto-flow: column; grid-auto-columns: minmax(0, 1fr); gap: 0.6rem; align-items: start }
.fields input { width: 100%; min-width: 0 }
.order-form { gap: 0.75rem }
.order-form > * { margin-block: 0 }
.order-form .primary { width: 100% }
.form-card > small { margin-top: -0.75rem }
.waiting-count { min-height: 1lh; margin-block: -0.5rem 0; font-size: 0.875rem; color: var(--muted-foreground) }
.waiting-count strong { color: var(--foreground) }
.chosen-space { display: flex; justify-content: space-between; gap: 0.5rem; padding: 0.4rem 0.6rem; border-radius: var(--radius); background: var(--free-soft) }
.wait-offer { display: grid; gap: 0.6rem; padding: 0.75rem; border-radius: var(--radius); background: var(--secondary) }
.wait-offer p { margin: 0; font-size: 0.875rem; overflow-wrap: anywhere }
.wait-offer input { background: var(--card) }
.verdict p { display: flex; gap: 0.4rem; margin: 0 }
.verdict svg { flex: none; margin-top: 0.2em }

/* Tables */
.waiting-list > header { display: flex; flex-wrap: wrap; justify-content: space-between; align-items: center; gap: 0.5rem 1rem; margin-bottom: 0.75rem }
.stats { margin-bottom: 1.5rem }
td .aside { display: block; color: var(--muted-foreground) }

/* The first screen */
.finder { display: flex; flex-wrap: wrap; align-items: center; gap: 0.6rem 0.9rem; padding: 0.75rem; border-radius: var(--radius); background: var(--secondary) }
.finder strong { display: flex; align-items: center; gap: 0.5rem }
.finder > div > label { display: flex; align-items: center; gap: 0.5rem; white-space: nowrap }
.finder > div input { width: 4.1rem; background: var(--card) }
.sheet-cards { display: grid; grid-template-columns: repeat(auto-fill, minmax(min(19rem, 100%), 1fr)); gap: 1rem }
.sheet-card { position: relative; display: grid; align-content: start; gap: 0.85rem }
.sheet-card:hover { border-color: var(--ring) }
.sheet-card > * { margin-block: 0 }
.sheet-card h3 { font-size: 1.1rem }
.sheet-card :is(h3, p) { margin: 0; overflow-wrap: anywhere }
.sheet-card .claim-meter p { margin-bottom: 0.4rem }
.sheet-card .drawing { height: 10rem; overflow: visible }
.sheet-card a { color: inherit; text-decoration: none }
.sheet-card a::after { content: ""; position: absolute; inset: 0 }

/* The cut list is drawn in outline, to save ink. */
.cut-drawing { max-height: 55vh }
.cut-drawing .piece { --outline: var(--foreground); fill: var(--card); stroke: var(--foreground); stroke-width: 1 }
.cut-drawing .piece text { fill: var(--foreground) }
h1 .layout { white-space: nowrap }
@media print { .screen-only { display: none } }

/* What a visitor sees */
.welcome { display: grid; grid-template-columns: minmax(0, 1fr) 24rem; align-items: center; gap: 2rem 4rem; max-width: 72rem; min-height: 90dvh; margin-inline: auto; padding: 2rem 1.25rem }
.welcome h1 { font-size: 2.4rem }
.welcome h1 + p { max-width: 34rem; font-size: 1.1rem }
@media (width < 56rem) { .welcome { grid-template-columns: minmax(0, 1fr); align-content: start } }
