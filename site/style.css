@import "stet/look";

@palette { color: #1f6660; gray: warm }

:root {
  --font-heading: "Iowan Old Style", Charter, "Bitstream Charter", Georgia, serif;
  --paper: light-dark(#f6f1e9, #201d1a);
  --track: light-dark(#ddd6cb, #48423b);
  --attention: light-dark(#fdf0d5, #40320f);
  --attention-text: light-dark(#6d4700, #f7d58e);
  --gutter: max(1rem, 2vw, (100vw - 86rem) / 2);
}

/* Each stage of the money has one color, wherever it's drawn. */
.first { --paint: light-dark(#1f6660, #4fb3a9); }
.claimable { --paint: light-dark(#5b9bd5, #7fb2e5); }
.recoverable { --paint: #e5a93c; }
.uncovered { --paint: var(--track); }

.bar { display: flex; height: 0.7rem; overflow: hidden; border-radius: 1rem; background: var(--track); }
.bar > span { background: var(--paint); box-shadow: inset -2px 0 var(--paper); transition: width 0.3s; }

html, body { background: var(--paper); }
.top { display: flex; flex-wrap: wrap; align-items: center; gap: 0 1.5rem; min-height: 3.4rem; padding-inline: var(--gutter); border-bottom: 1px solid var(--border); background: var(--background); }
.title { margin: 0; display: flex; align-items: center; gap: 0.5rem; color: var(--primary-text); font: 600 1.05rem var(--font-heading); }
.top > [role="tablist"] { align-self: stretch; border: 0; box-shadow: none; }
.top [role="tab"] { height: auto; }
.tools { display: flex; margin-inline-start: auto; }
.notice { max-width: none; margin: 0; padding: 0.35rem var(--gutter); background: var(--attention); color: var(--attention-text); text-align: center; }
.workspace { display: grid; grid-template-columns: minmax(0, 1fr); gap: 1.25rem; padding: 1.25rem var(--gutter) 3rem; }

@media (prefers-reduced-motion) {
  .bar > span { transition: none; }
}

.paper { display: grid; grid-template-columns: minmax(0, 1fr); align-content: start; gap: 0.85rem; padding: 1.1rem; border: 1px solid var(--border); border-radius: calc(var(--radius) * 1.5); background: var(--background); }
.missing { padding: 0.1rem 0.45rem; border-radius: 1rem; background: var(--attention); color: var(--attention-text); font-size: 0.78rem; white-space: nowrap; }
.loss-grid :is(th, td) { padding-inline: 0.5rem; }
.loss-grid tr:has(.subtotal) { --row-background: var(--paper); font-weight: 600; }
form + .grid-tools { padding-top: 0.85rem; border-top: 1px solid var(--border); }
/* A press focuses the grid, and the page would jump to show all of it. This margin makes it count as in view. */
.loss-grid:hover, .loss-grid:hover [role="grid"] { scroll-margin-block: 100vh; }
.loss-grid [role="option"][aria-checked="true"] { background: var(--primary); color: var(--primary-foreground); }
.loss-grid .category-hint { pointer-events: none; }
.loss-grid.is-lost td[aria-selected="true"] { outline: none; box-shadow: none; }
.loss-grid td:has(.row-buttons) { padding-block: 0; }
/* A table takes an inline width from its columns, which is too wide for a phone. */
:is(.loss-cards, .categories) table { width: 100% !important; min-width: 0 !important; }
.loss-cards tr:has(.row-card) > :not(:first-child, .cell-name) { display: none; }
.row-card { display: grid; flex: 1; gap: 0.15rem; font-weight: 400; white-space: normal; }
.row-card strong { flex: 1; overflow-wrap: anywhere; }
.row-buttons .receipts { min-width: 5.2rem; margin-inline-end: 0.2rem; }
.row-buttons { display: flex; justify-content: end; }

h2 { margin: 0; font-family: var(--font-heading); font-size: 1.25rem; }
.paper > p { margin: 0; }
.halves { display: grid; grid-template-columns: repeat(auto-fit, minmax(min(28rem, 100%), 1fr)); align-items: start; gap: 1rem; }
.pair { display: grid; grid-template-columns: repeat(auto-fit, minmax(9rem, 1fr)); align-items: start; gap: 0.85rem; }
.categories td { padding-block: 0.3rem; }
.categories .input { display: inline-flex; width: min(8rem, 24vw); }
.categories input { min-width: 0; text-align: end; }
.categories .link { white-space: normal; text-align: start; }

@media screen {
  .loss-grid { max-height: 75vh; }
}

@media print {
  html, body { background: none; }
  .page:has(.printed-list) > :not(.top) { display: none; }
  .page:has(.printed-request) :is(.top, .notice, .summary, .paper) { display: none; }
}

@media screen and (max-width: 48rem) {
  .grid-tools > :first-child { flex: 1 1 8rem; width: auto; min-width: 0; }
  .categories :is(th, td) { padding-inline: 0.2rem; }
  .categories td:nth-child(2) .input { width: 4.4rem; }
  .categories td:nth-child(3) .input { width: 6.2rem; }
  .top { column-gap: 0; padding-top: 0.5rem; }
  .title { font-size: 0.95rem; }
  .top > [role="tablist"] { order: 1; width: 100%; justify-content: space-between; gap: 0; min-height: 2.75rem; }
}

@media screen and (max-width: 24rem) {
  .top [role="tab"] { font-size: 0.78rem; }
}

.row-dialog { width: 36rem; }
.row-dialog h2 { overflow-wrap: anywhere; }
.row-dialog .pair { grid-template-columns: repeat(2, minmax(0, 1fr)); }
.row-dialog .trio { display: grid; grid-template-columns: repeat(3, minmax(0, 1fr)); gap: 0.85rem; }
.row-dialog input, .row-dialog select { width: 100%; min-width: 0; }
.row-figures { display: grid; grid-template-columns: repeat(auto-fit, minmax(5.6rem, 1fr)); gap: 0.5rem; margin: 0; }
.row-figures dd { margin: 0; font: 600 1.15rem var(--font-heading); }
/* It keeps its height as its words change, so that a button below it doesn't move under a click. */
.outcome { box-sizing: content-box; min-height: 3lh; align-content: center; margin: 0; padding: 0.75rem 1rem; border-radius: var(--radius); background: color-mix(in srgb, var(--primary) 12%, transparent); }
.outcome strong { display: block; color: var(--primary-text); font: 600 1.25rem/1.5 var(--font-heading); }
