@import "stet/look";

@palette { color: #0f5e6b; gray: warm }

:root {
  --radius: 6px;
  --maize: light-dark(#c98a08, #e9b23c);
  --beans: light-dark(#8f4d78, #cf8db8);
  --oil: light-dark(#628a2b, #9cc463);
  --soap: light-dark(#2c7fb8, #6db6e6);
}

.maize { --supply: var(--maize) }
.beans { --supply: var(--beans) }
.oil { --supply: var(--oil) }
.soap { --supply: var(--soap) }

/* The frame */

.app { --margin: max(1rem, (100vw - 100rem) / 2) }
main { padding: 0.5rem var(--margin) 3rem }
h1, h2, h3, h4, .section-head p { margin: 0 }
h2 { font-size: 1.15rem }
.confirm h2 { margin-bottom: 1rem }

.section-head { display: flex; flex-wrap: wrap; align-items: center; gap: 0.5rem 0.75rem; min-height: 2.25rem; margin-block: 1.1rem 0.5rem }
.section-head > button:first-of-type { margin-inline-start: auto }

.masthead { display: flex; flex-wrap: wrap; align-items: center; gap: 0.5rem 1.25rem; padding: 0.6rem var(--margin); background: #0c3f48; color: white }
.masthead h1 { display: flex; align-items: center; gap: 0.6rem; font-size: 1.2rem }
.masthead h1 svg { width: 1.5rem; height: 1.5rem; color: #f0c05a }
.masthead input { flex: 1 1 8rem; min-width: 0; max-width: 20rem; border-color: #ffffff66; background: #ffffff12 }
.masthead > button { background: #ffffff24; color: white }
.masthead .row { --gap: 0.25rem; margin-inline-start: auto }
.masthead .ghost { color: white }

@media (max-width: 38rem) {
  .masthead { column-gap: 0.5rem }
  .masthead h1 { flex: 100% }
  .masthead input { max-width: none }
  .masthead .row { --gap: 0; flex: 100%; justify-content: space-between }
  .masthead .ghost { gap: 0.2rem; padding-inline: 0.15rem; font-size: 0.8125rem }
}

.damaged { display: flex; flex-wrap: wrap; align-items: center; gap: 0.5rem; margin-block: 0.5rem }
.damaged p { flex: 1 1 26rem; margin: 0 }

/* The grid */

@media screen { .rations { max-height: 75vh } }

.rations { font-variant-numeric: tabular-nums }
.rations :is(th, td) { padding-inline: 7px; font-size: 0.8125rem }
.rations th, .rations th * { white-space: pre; line-height: 1.25 }
.rations th { height: 4rem; vertical-align: middle }
.rations th button { text-align: inherit }
/* The delivery's sort arrow goes in the corner, so that it can't cut off dd/mm/yyyy. */
.rations th:nth-child(3) svg { position: absolute; top: 0.6rem; inset-inline-end: 7px }
.rations :is(th, col):last-child { width: var(--last-width) }
.rations td { height: 2.75rem; padding-block: 0; vertical-align: middle }
.rations td input { width: 100%; padding-inline: 0; border: 0; border-radius: 0; outline: 0; background: none; box-shadow: none; font: inherit; text-align: inherit }
.rations th:nth-child(n + 5) { --supply: var(--maize); border-top: 3px solid var(--supply); background: color-mix(in srgb, var(--supply) 11%, var(--card)); color: var(--foreground) }
.rations th:nth-child(n + 8) { --supply: var(--beans) }
.rations th:nth-child(n + 11) { --supply: var(--oil) }
.rations th:nth-child(n + 14) { --supply: var(--soap) }
.rations td.stock { border-inline-start: 1px solid var(--border); color: var(--muted-foreground) }
.rations td small { display: block; font-size: 0.6875rem; line-height: 1 }
.rations .estimate { margin-inline-start: -5px; color: var(--warning); font-style: italic }
.rations .left { color: light-dark(var(--primary), #7cc4d0); font-weight: 600 }

/* A click focuses the grid, which would scroll it into view and send a double click to another row.
   The browser doesn't scroll to something whose margins already fill the window. */
.rations [role="grid"]:active { scroll-margin-block: 100vh }

/* A refusal stays in sight when the grid's foot is below the window's. */
.grid-news { position: sticky; bottom: 0; z-index: 3; width: fit-content; background: var(--secondary) }

.packs { display: inline-flex; align-items: center; gap: 2px; font-size: 0.9375rem; font-weight: 700 }
.packs.nothing { color: var(--muted-foreground); font-weight: 400 }
.packs.typed { padding: 1px 5px; border-radius: 4px; background: var(--primary); color: var(--primary-foreground) }
.packs svg { width: 0.75rem; height: 0.75rem }

.cover-days { display: block; color: var(--muted-foreground); text-align: start }
.cover-days b { color: var(--foreground) }
.cover-days .critical { color: var(--destructive); font-weight: 700 }
.cover-days b.covered { color: var(--success) }

.timeline { display: flex; height: 6px; overflow: hidden; border-radius: 2px; background: var(--accent); print-color-adjust: exact }
.on-hand { background: color-mix(in srgb, var(--supply) 45%, var(--background)) }
.delivered { background: var(--supply) }
.gap { background: repeating-linear-gradient(135deg, var(--destructive) 0 2px, var(--background) 2px 4px) }

/* The settings and the warehouse */

.assumptions { display: flex; flex-wrap: wrap; gap: 0.5rem 1.5rem; margin-block: 0.9rem }
.assumptions label { display: flex; align-items: center; gap: 0.5rem; color: var(--muted-foreground); font-weight: 400 }
.assumptions input { width: calc(6.5ch + 1.75rem); color: var(--foreground); font-weight: 600 }
.assumptions input[type="date"] { width: 9.5rem }
.count-date { display: flex; flex-wrap: wrap; align-items: center; justify-content: end; gap: 0.15rem 0.5rem }
.count-date output { font-weight: 600 }
.count-age { align-self: center; font-weight: 700 }

.supply-cards { display: grid; grid-template-columns: repeat(4, minmax(0, 1fr)); gap: 0.5rem }
.supply-card { padding: 0.75rem 0.6rem; border-top: 3px solid var(--supply) }
.supply-card header { display: flex; align-items: center; justify-content: space-between }
/* It has room for both badges, so that an edit doesn't move the page under the click that ends it. */
.lacks { display: grid; align-content: center; justify-items: end; gap: 2px; min-height: calc(2rem + 2px) }
.lacks .badge { min-height: 0; padding-block: 0; font-size: 0.75rem; line-height: 1rem }
.supply-card p { margin-block: 0 0.5rem; color: var(--muted-foreground) }
.supply-card p.aboard { margin: 0 }
.supply-card p b { color: var(--foreground) }
.supply-name { display: inline-flex; align-items: center; gap: 0.4em }
.supply-name svg { color: var(--supply) }

/* Each field has room for its longest figure, in any font, and one that doesn't fit goes below. */
.terms { display: flex; flex-wrap: wrap; gap: 0.25rem }
.terms label:nth-child(1) { --longest: 6.5ch }  /* 100,000 */
.terms label:nth-child(2) { --longest: 7ch }    /* 1,000.00 */
.terms label:nth-child(3) { --longest: 6ch }    /* 5,000.0 */
.terms label { flex: auto; gap: 0.15rem; color: var(--muted-foreground); font-size: 0.75rem; font-weight: 400 }
.terms .input { gap: 0.15rem; padding-inline: 0.25rem; font-size: 0.6875rem }
.terms input { flex: 1 0 auto; width: calc(var(--longest) + 1px); padding-inline: 0; color: var(--foreground); font-size: 0.8125rem; font-weight: 600 }

@media (max-width: 70rem) { .supply-cards { grid-template-columns: repeat(2, minmax(0, 1fr)) } }
@media (max-width: 38rem) {
  .supply-cards { grid-template-columns: minmax(0, 1fr) }
  .count-date { flex: 100% }
  .assumptions label { flex: 100%; justify-content: space-between }
}

/* The boats */

.boat { display: grid; grid-template-columns: minmax(0, 1fr) auto minmax(0, 1.6fr) auto; align-items: center; gap: 0.5rem 0.75rem; margin-bottom: 0.5rem; padding: 0.6rem 0.75rem }
.boat input { min-width: 0; font-weight: 600 }
.boat .input input { flex: none; width: calc(10.5ch + 1px); padding-inline: 0 }  /* 1,000,000.00 */
.load p { margin: 0 0 0.2rem; font-size: 0.8125rem }
.load .timeline { height: 12px; border-radius: 1px 1px 12px 12px }

@media (max-width: 38rem) {
  .boat { grid-template-columns: minmax(0, 1fr) auto auto }
  .load { grid-area: 2 / 1 / 3 / -1 }
}

/* Under the grid */

.grid-key { display: flex; flex-wrap: wrap; justify-content: space-between; gap: 0.25rem 1rem; color: var(--muted-foreground); font-size: 0.8125rem }
.legend { --supply: var(--muted-foreground); display: flex; flex-wrap: wrap; gap: 0.25rem 1rem; margin: 0; padding: 0; color: var(--muted-foreground); font-size: 0.8125rem; list-style: none }
.legend li { margin: 0 }
.legend i { display: inline-block; width: 1.25rem; height: 0.5rem; margin-inline-end: 0.35rem; border-radius: 2px }

/* It has room for its longest text, so that an edit doesn't move the page under the click that ends it. */
.detail { display: grid; grid-template-columns: repeat(auto-fit, minmax(9.5rem, 1fr)); gap: 0.75rem 1.5rem; min-height: 8.25rem; margin-top: 0.75rem; padding: 0.8rem 1rem; border-radius: var(--radius); background: var(--secondary); font-size: 0.8125rem }
.detail .row { gap: 0.25rem 0.75rem }
.detail .link svg { margin-inline-end: 0.3rem }
.detail p { margin: 0.15rem 0 }
.detail :is(h3, h4), .concerns h3 { font-family: var(--font-sans); font-size: 0.875rem }
.detail h3, .concerns h3 { overflow-wrap: anywhere }

.halves { display: grid; grid-template-columns: repeat(auto-fit, minmax(min(100%, 34rem), 1fr)); gap: 0 2rem }
.concerns { margin-bottom: 0.5rem; padding: 0.65rem 0.9rem; border-radius: var(--radius); background: var(--warning-soft); break-inside: avoid }
.concerns h3 { display: flex; align-items: center; gap: 0.5rem }
.concerns svg { color: var(--warning) }
.concerns p { margin: 0.15rem 0 0 1.5rem }

/* The next round */

.round h2 { margin-bottom: 1rem }
.round .count-date { align-items: end; justify-content: start }
.round output { padding-block: 0.45rem }
.round h3 { font-size: 0.9375rem }
.round li { align-items: baseline; justify-content: space-between; row-gap: 0; padding-block: 0.4rem; overflow-wrap: anywhere }

/* Merging a shelter */

.merge { overflow-wrap: anywhere }
.merge h2 { margin-bottom: 1rem }
.merge h3 { font-size: 0.9375rem }
.merge select { width: 100%; min-width: 0; text-overflow: ellipsis }
.merge dl { margin-block: 0.25rem 0 }
.merge dl > div { display: flex; align-items: center; justify-content: space-between; gap: 1rem; padding-block: 0.35rem; border-bottom: 1px solid var(--border) }
.merge dd { margin: 0; font-weight: 600; font-variant-numeric: tabular-nums }
.merge .estimate { color: var(--warning); font-style: italic; font-weight: 400 }

/* Pack by pack */

.player { display: flex; align-items: center; gap: 1rem; margin-top: 1rem; font-variant-numeric: tabular-nums }
.player button { min-width: 5.5rem }
.player input { flex: 1; min-width: 0 }
.player b { min-width: 7.5rem; text-align: end }
.caption { margin-block: 0.9rem; font-size: 1.05rem }
.levels { display: grid; grid-template-columns: repeat(2, minmax(0, 1fr)); gap: 0.75rem; margin-bottom: 0.75rem }
.levels .card { padding: 0.75rem; border-top: 3px solid var(--supply) }
.levels h2 { margin: 0 0.4rem 0.4rem }
.level { display: grid; grid-template-columns: 9rem 5rem 5.5rem 1fr; align-items: center; gap: 0.15rem 0.6rem; padding: 0.2rem 0.4rem; border-radius: 4px; font-size: 0.8125rem; font-variant-numeric: tabular-nums }
.level > :first-child { overflow: hidden; text-overflow: ellipsis; white-space: nowrap }
.level.latest { outline: 2px solid var(--supply) }
.level .timeline { height: 1.1rem }
.level .delivered { background: linear-gradient(to right, var(--card) min(1px, 20%), var(--supply) 0) 0 0 / calc(100% / var(--packs)) }

@media (max-width: 62rem) {
  .levels { grid-template-columns: minmax(0, 1fr) }
  .caption { min-height: 3lh }
}

@media (max-width: 38rem) {
  .level { grid-template-columns: minmax(0, 1fr) 5rem 5.5rem }
  .level .timeline { grid-column: 1 / -1 }
}

/* The pages for printing */

.print-bar, .paper { max-width: 60rem; margin-inline: auto }
.paper { margin-block: 1rem; padding: clamp(1rem, 3vw, 2rem) }
.paper > header { display: flex; flex-wrap: wrap; align-items: end; justify-content: space-between; gap: 0.5rem; padding-bottom: 0.6rem; border-bottom: 2px solid }
.paper > header h2 { font-size: 1.5rem; overflow-wrap: anywhere }
.paper > header p { margin: 0; color: var(--muted-foreground); font-size: 0.8125rem }
.paper :is(.count-age, .estimated) { display: flex; width: fit-content; margin-top: 0.2rem }
.paper .summary { margin-block: 0.9rem; font-size: 1rem }
.departure { display: flex; flex-wrap: wrap; align-items: center; justify-content: space-between; gap: 0 1rem }
.departure button { margin-block: 0.5rem }
.paper th, .paper th * { white-space: pre-line }
.paper th { padding-block: 0.4rem }
.paper td { white-space: normal }
.paper td > div { padding-block: 0.25rem }
.paper small { display: block; font-weight: 400; color: var(--muted-foreground) }
.paper td > :is(b, span), .paper small:has(+ small) { white-space: nowrap }
.paper .missing td > b { white-space: normal }
.paper tr:has(.total) { --row-background: var(--secondary) }
.paper > footer { display: flex; gap: 1.5rem; margin-top: 3.5rem; color: var(--muted-foreground); font-size: 0.8125rem }
.paper > footer span { flex: 1; padding-top: 0.2rem; border-top: 1px solid }
.caution { display: flex; align-items: center; gap: 0.3rem; margin: 0 0 0.25rem; color: var(--destructive); font-size: 0.8125rem; font-weight: 700 }
.caution svg { flex: none }
.tick { font-size: 1.05rem; font-weight: 700; white-space: nowrap }
.tick::after { content: ""; display: inline-block; width: 0.8rem; height: 0.8rem; margin-inline-start: 0.45rem; border: 1px solid var(--input); border-radius: 2px }
.signature { display: block; min-width: 5rem; height: 1.6rem; border-bottom: 1px dotted var(--input) }

@page { margin: 14mm }

@media print {
  .masthead, [role="tablist"], .print-bar, .toasts, .damaged button, .departure button, .set-aside { display: none }
  :root { color-scheme: light }
  main { padding: 0 }
  .rations { zoom: 0.55 }
  .paper { max-width: none; margin: 0; padding: 0; border: 0; box-shadow: none; break-inside: auto }
  .paper + .paper { break-before: page }
  .paper :is(th, td) { padding-inline: 0.35rem }
  .paper tr { break-inside: avoid }
  .paper .section-head { break-after: avoid }
}
