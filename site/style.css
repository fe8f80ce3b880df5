@import "stet/look";

/* The frame keeps to a quiet lagoon green and warm grays, so that the bands are the brightest things on a screen. */
@palette { color: #1f6f66; gray: warm }

:root { --font-heading: "Iowan Old Style", Charter, Georgia, serif }

/* ## Signing in */

.welcome {
  display: grid;
  grid-template-columns: repeat(auto-fit, minmax(min(20rem, 100%), 1fr));
  align-items: center;
  align-content: center;
  gap: 2rem 4rem;
  max-width: 58rem;
  min-height: 100dvh;
  margin-inline: auto;
  padding: 1.5rem;
}
.welcome h1 { font-size: 2.25rem; line-height: 1.1 }
.sign-in { width: 100%; max-width: 24rem; margin-inline: auto }
.signed-out { visibility: hidden }
.sign-in-again { width: 26rem; border: 0; background: none; box-shadow: none }
.sign-in-again[open] { display: grid; gap: 1rem }
.sign-in-again > .row { order: -1 }
.sign-in-again::backdrop { background: var(--background) }

/* ## Bands */

/* A band has the same color in light and dark mode, and on paper. */
.color-red    { --band: #d32f2f; --letter: #fff }
.color-orange { --band: #f78c1e; --letter: #111 }
.color-yellow { --band: #fbd936; --letter: #111 }
.color-lime   { --band: #a4db45; --letter: #111 }
.color-green  { --band: #1b7f45; --letter: #fff }
.color-aqua   { --band: #6fd6e8; --letter: #111 }
.color-blue   { --band: #2359d0; --letter: #fff }
.color-violet { --band: #7b3fc4; --letter: #fff }
.color-pink   { --band: #f9a0c8; --letter: #111 }
.color-white  { --band: #fff;    --letter: #111 }
.color-silver { --band: #b4b9bf; --letter: #111 }
.color-black  { --band: #1c1c1e; --letter: #fff }
.color-unknown { --band: var(--background); --letter: var(--muted-foreground) }

.band {
  display: inline-grid;
  place-items: center;
  width: 1.9em;
  height: 1.5em;
  border: 1px solid color-mix(in srgb, var(--foreground) 35%, transparent);
  border-radius: .3em;
  background: linear-gradient(90deg, #0002, #fff3 30%, #0000 55%, #0002), var(--band);
  color: var(--letter);
  font-size: .85em;
  font-weight: 700;
  line-height: 1;
  print-color-adjust: exact;
}
.band.missing { border: 2px dashed var(--band); outline: 1px solid var(--border); background: none; color: var(--foreground) }
.named-band { display: inline-flex; align-items: center; gap: .5em }
.band-row { display: inline-flex; gap: 2px; vertical-align: middle }
.band-row > :nth-child(2) { margin-inline-end: .5em }
.code { font-family: ui-monospace, Menlo, Consolas, monospace; letter-spacing: .04em; white-space: nowrap }

/* ## The finch */

.finch { width: 100%; max-width: 17rem }
.legs { width: 5.5rem }
.finch text, .legs text { text-anchor: middle }
.plumage { fill: #665549 }
.wing { fill: #4d3f36 }
.beak { fill: #d9a55b }
.gape { fill: none; stroke: #8a6230; stroke-width: 1.2 }
.eye { fill: #111; stroke: #cbb9a4; stroke-width: 1.2 }
.leg { fill: none; stroke: #93806f; stroke-width: 5; stroke-linecap: round }
text.side { fill: var(--muted-foreground); font-size: 10px }
.leg-band rect { fill: var(--band); stroke: var(--foreground); stroke-opacity: .4 }
.leg-band.color-unknown rect { stroke-dasharray: 3 2 }
.leg-band.missing rect { fill: color-mix(in srgb, var(--band) 15%, var(--background)); stroke-opacity: 1; stroke-dasharray: 3 2 }
.leg-band.missing text { fill: var(--foreground) }
.leg-band text { fill: var(--letter); font-size: 16px; font-weight: 700 }

/* ## The kit */

.kit { --column-width: 19rem; --gap: 2.5rem; align-items: start }
.kit-cards, .packing ul { margin: 0; padding: 0; list-style: none }
.kit-cards { display: grid; grid-template-columns: repeat(auto-fill, minmax(9.75rem, 1fr)); gap: .75rem }
.kit-cards > li { display: grid; justify-items: center; gap: .5rem; margin: 0; padding: 1rem .5rem .75rem; text-align: center }
.kit-cards .code { display: block; font-size: 1.15rem }
.packing { display: grid; gap: .5rem; padding: .75rem 1rem; border-radius: var(--radius); background: var(--muted) }
.packing h3 { font: 600 .85rem var(--font-sans); color: var(--muted-foreground) }
.packing ul { display: flex; flex-wrap: wrap; gap: .5rem 1.5rem }
.packing li { display: flex; align-items: center; gap: .4em; margin: 0 }
.held-back, .withdrawn { display: flex; align-items: center; justify-content: space-between; gap: 1rem }
.kit .spares { margin-top: 1.5rem }
.settle { display: flex; gap: .25rem }
td .settle { padding-block: .15rem }
.proposals select { width: auto }
.proposals li { flex-wrap: wrap; row-gap: .25rem }
.proposals .twin { flex-basis: 100%; font-size: .9em }
.proposals .band-row { font-size: 1.15rem }

/* On paper the kit is a field sheet, with a row to fill in for each bird. */
.blanks { display: none }

@media print {
  .proposals, .settle, .spares button, .kit .empty, .kit .spares:not(:has(li)), .held-back button, main > header :is(button, p), .kit-cards small { display: none }
  .kit-cards { grid-template-columns: 1fr; gap: 0 }
  .kit-cards > li { display: flex; align-items: center; gap: 1.25rem; padding: .5rem 0; border-width: 0 0 1px; border-radius: 0; break-inside: avoid }
  .call-back, .kit-cards > .called-back, .kit:has(.called-back) h2 .badge { display: none }
  .kit-cards .legs { width: 4rem }
  .blanks { display: grid; grid-template-columns: repeat(3, 1fr); flex: 1; gap: .25rem 1rem; text-align: start }
  .blanks > span { padding-top: .9rem; border-bottom: 1px dotted; color: var(--muted-foreground); font-size: .75rem }
  .blanks > :last-child { grid-column: span 2 }
}

/* ## The stock */

.level { display: flex; gap: 2px; width: 100%; min-width: 8rem; height: .9rem }
.level > span { border-radius: 3px; background: var(--band); box-shadow: inset 0 0 0 1px color-mix(in srgb, var(--foreground) 35%, transparent) }
.level > .set-aside { background: repeating-linear-gradient(135deg, var(--band) 0 2px, transparent 2px 5px) }

/* ## Birds */

.field-grid { display: grid; grid-template-columns: repeat(auto-fit, minmax(11rem, 1fr)); gap: 1rem; align-items: start }
/* A dialog would otherwise inherit this from the card or the cell that opens it. */
dialog { text-align: start }
.fit-heading { display: flex; align-items: center; gap: 1rem }
.fit-heading .legs { flex: none; width: 4.5rem }
.arranger { display: grid; gap: .5rem }
.arranger p { margin: 0 }
.arranger .positions { display: grid; grid-auto-flow: column; grid-template: 1fr 1fr / 1fr 1fr; gap: .5rem }
.arranger button { min-height: 2.75rem }
.arranger .band { flex: none; font-size: 1.1rem }
.arranger [aria-pressed=true] { border-color: var(--primary); background: var(--primary); color: var(--primary-foreground) }
.bird { display: flex; flex-wrap: wrap; align-items: start; gap: 1.5rem 3rem }
.portrait { display: grid; place-items: center; flex: 0 1 22.5rem; padding: 1.5rem; border-radius: var(--radius); background: var(--muted) }
.facts { display: grid; grid-template-columns: 7rem minmax(0, 1fr); gap: .9rem 1rem; flex: 1 1 18rem; margin: 0 }
.facts > * { margin: 0 }
.facts dt { color: var(--muted-foreground) }
.facts dd { white-space: pre-line; overflow-wrap: anywhere }
.preview .verdict.danger { color: var(--destructive) }
.preview .verdict.warning { color: var(--foreground); font-style: italic }
.entering-columns { --gap: 2.5rem }
.columns > form { align-self: start }
.entering textarea { min-height: 11rem; max-height: 24rem; white-space: pre; letter-spacing: 0 }

/* ## Sightings */

.missing-bands { margin: 0; font-weight: 600 }
.needy > li { break-inside: avoid }
.needy > li > a { flex: none; text-decoration: none }
.sightings .wrap .fact { white-space: pre-line; overflow-wrap: anywhere }
.sightings tr:has(.struck) .fact { color: var(--muted-foreground); text-decoration: line-through }

/* Most sightings need no typing, so Save stays in reach. */
.sighting-form footer { position: sticky; bottom: -1.5rem; padding-block: .75rem; background: var(--popover, var(--background)) }

/* Each choice is a whole button, for a thumb. */
.band-choices { display: grid; grid-template-columns: repeat(4, 1fr); gap: .25rem; margin: 0; padding: 0; border: 0 }
.band-choices legend { margin-bottom: .25rem; padding: 0 }
.band-choices label { position: relative; display: flex; align-items: center; justify-content: center; min-height: 2.75rem; margin: 0; border: 1px solid var(--border); border-radius: var(--radius); font-size: .85rem; cursor: pointer }
.band-choices input { position: absolute; inset: 0; width: 100%; height: 100%; margin: 0; opacity: 0; cursor: inherit }
.band-choices label:has(:checked) { border-color: var(--primary); background: var(--primary); color: var(--primary-foreground) }
.band-choices label:has(:focus-visible) { outline: 2px solid var(--foreground); outline-offset: 1px }

/* ## Looking a bird up */

.lookup { display: grid; grid-template-columns: 17rem minmax(0, 26rem) minmax(17rem, 1fr); align-items: start; gap: 1.5rem 2rem }
.pickers, .findings { display: grid; gap: .9rem }
.picker { display: flex; flex-wrap: wrap; gap: .3rem .45rem }
.picker > span { flex-basis: 100%; font-weight: 500 }
.picker .band { width: 2.6rem; height: 2.3rem; min-height: 0; padding: 0; font-size: 1rem }
.picker .band[aria-pressed=true] { box-shadow: 0 0 0 2px var(--background), 0 0 0 4px var(--foreground) }
.picker .color-unknown { border-style: dashed; background: none }
.typed-code { align-items: end }
.typed-code input { width: 9rem; text-transform: uppercase }
.findings h2 { font-size: 1.15rem }
.findings h3 { color: var(--muted-foreground); font: 600 .9rem var(--font-sans) }
.findings .stack { --gap: .6rem }
.findings :is(.stack, p):empty { display: none }
.found { display: grid; gap: .35rem; padding: 1rem }
.found p { margin: 0 }
.matches .found { border-color: var(--primary) }
.matches .band-row { font-size: 1.3rem }

@media (max-width: 66rem) {
  .lookup { grid-template-columns: repeat(auto-fit, minmax(min(19rem, 100%), 1fr)) }
  .lookup .portrait { display: none }
}
