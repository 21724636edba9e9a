@import "stet/look";

@palette { color: #1d4f91; gray: warm; buttons: ink }

:root {
  --serif: "Iowan Old Style", "Palatino Linotype", Palatino, Georgia, "Liberation Serif", serif;
  --font-heading: var(--serif);
  --radius: 6px;
  --specimen: "Preview font", Times, "Times New Roman", "Liberation Serif", serif;
  --background: light-dark(#f7f4ee, #171614);
  --sheet: light-dark(#fffefb, #201f1c);

  /* Blue draws letters together and amber pushes them apart. Red is a proofreader's. */
  --tight: light-dark(#1d4f91, #7db0f5);
  --loose: light-dark(#b36b00, #f0b04a);
  --flag: light-dark(#cf2a45, #ff7a8c);
}

h2, h3 { font-family: var(--serif) }
main { max-width: 84rem; margin-inline: auto; padding: 1.25rem clamp(1rem, 3vw, 2rem) 4rem }
h2 { font-size: 1.35rem }
h3 { font-size: 1.1rem }
.card { background: var(--sheet) }

/* The frame */

.masthead {
  display: flex;
  flex-wrap: wrap;
  gap: .75rem 2rem;
  align-items: center;
  justify-content: space-between;
}

.masthead h1 { font-size: clamp(1.5rem, 4vw, 2.1rem); font-weight: 500; letter-spacing: -.01em }
.masthead h1 em { color: var(--flag) }
.masthead hgroup p { color: var(--muted-foreground) }

.stages {
  display: grid;
  grid-template-columns: repeat(6, 1fr);
  gap: 3px;
  margin-block: 1.1rem 1.25rem;
  padding: 0;
  border: 0;
  box-shadow: none;
  counter-reset: stage;
}

/* Each tab is an arrow that points at the next. */
.stages [role=tab] {
  display: grid;
  gap: 0;
  justify-content: start;
  justify-items: start;
  height: auto;
  margin: 0 -10px 0 0;
  padding: .55rem 1rem .55rem 1.6rem;
  border: 0;
  border-radius: 0;
  background: color-mix(in srgb, var(--foreground) 6%, var(--background));
  color: var(--foreground);
  transition: none;
  clip-path: polygon(0 0, calc(100% - 11px) 0, 100% 50%, calc(100% - 11px) 100%, 0 100%, 11px 50%);
}

.stages [role=tab]:last-child { margin: 0 }

.stages [role=tab]:hover {
  background: color-mix(in srgb, var(--foreground) 11%, var(--background));
}

.stages [role=tab][aria-selected=true] {
  background: var(--foreground);
  color: var(--background);
  box-shadow: none;
}

.stages [role=tab]:focus-visible .stage-title {
  text-decoration: underline;
  text-underline-offset: 3px;
}

.stage-title { font: 600 1.05rem var(--serif) }
.stage-title::before { counter-increment: stage; content: counter(stage) "\2002"; opacity: .6 }
.stage-figure { font-size: .82rem; font-weight: 400; opacity: .8 }
[aria-selected=false] .needs-attention { color: var(--flag); font-weight: 600; opacity: 1 }
.stage { display: grid; grid-template-columns: minmax(0, 1fr); gap: 1.25rem; padding: 0 }

.with-aside {
  display: grid;
  grid-template-columns: minmax(0, 1fr) 21rem;
  gap: 1.25rem;
  align-items: start;
}

@media (width < 60rem) {
  .with-aside { grid-template-columns: minmax(0, 1fr) }
  .stages { grid-template-columns: repeat(3, minmax(0, 1fr)); padding-right: 10px }
  .stages [role=tab] { padding-inline: 1.1rem .4rem }
  .stages [role=tab]:last-child { margin-right: -10px }
  .stage-title { font-size: .95rem }
  .stage-figure { font-size: .72rem }
}

/* The list */

.drop-zone { --code-min-height: 22rem; --code-max-height: 65vh }

.formats {
  display: grid;
  grid-template-columns: auto 1fr;
  gap: .5rem .9rem;
  align-items: baseline;
  margin: 0;
}

.formats dd { margin: 0; color: var(--muted-foreground) }
.skipped { border-color: var(--flag) }
.skipped h3 { color: var(--flag) }
.skipped ul { max-height: 18rem; overflow: auto; overflow-wrap: anywhere }
.skipped small { white-space: normal }

/* Letters */

.specimen, .inventory {
  font-family: var(--specimen);
  font-kerning: none;
  font-variant-ligatures: none;
  font-weight: 400;
}

.specimen {
  display: inline-flex;
  align-items: baseline;
  font-size: 1.6rem;
  line-height: 1.25;
  white-space: pre;
  direction: ltr;
}

.letterform.small-cap { font-variant-caps: small-caps }

.letterform.unknown small {
  padding: .1em .3em;
  border: 1px solid var(--border);
  border-radius: 3px;
  font: .7rem var(--font-sans);
}

.inventory { display: flex; flex-wrap: wrap; gap: .1rem .45rem; font-size: 1.25rem }
.inventory .accented { color: var(--flag) }

.tiles { display: flex; flex-wrap: wrap; gap: .5rem }

.tile {
  display: grid;
  gap: 0;
  justify-items: center;
  width: auto;
  min-width: 5.5rem;
  padding: .3rem .6rem .4rem;
  border: 1px solid var(--border);
  border-radius: var(--radius);
  background: var(--sheet);
  font-size: .8rem;
}

.tile .specimen { font-size: 2.2rem }
.tile small { color: var(--muted-foreground) }
.tile:hover { border-color: var(--muted-foreground) }

.tile[aria-pressed=true] {
  border-color: var(--tight);
  box-shadow: inset 0 0 0 1px var(--tight);
  background: color-mix(in srgb, var(--tight) 8%, var(--sheet));
}

/* Oversights */

.sticky { position: sticky; top: 1rem }

.oversight {
  display: grid;
  grid-template-columns: 4.5rem minmax(0, 1fr) auto;
  gap: .6rem 1rem;
  align-items: start;
}

.oversight .subject {
  grid-row: span 2;
  justify-content: center;
  color: var(--flag);
  font-size: 4rem;
  line-height: 1.2;
}

.oversight:not([data-standing=open]) .subject { color: var(--tight) }
.oversight[data-standing=rejected] .subject { color: var(--muted-foreground) }
.oversight h3 { font-size: 1.25rem }
.oversight .tiles { grid-column: 2 / -1; align-items: center }
.verdicts [aria-pressed=true] { background: var(--foreground); color: var(--background) }
.verdicts .accept[aria-pressed=true] { background: var(--tight) }
.fix { grid-template-columns: auto auto; column-gap: .9rem }
.fix .specimen:first-child { color: var(--muted-foreground) }

@media (width < 60rem) {
  .sticky { position: static }
  .aside-first > aside { order: -1 }
  .oversight { grid-template-columns: 3rem minmax(0, 1fr) }
  .oversight .subject { grid-row: auto; font-size: 3rem }
  .oversight .tiles, .oversight .verdicts { grid-column: 1 / -1 }
  .oversight .verdicts { order: 1 }
}

/* The tolerance */

.tolerance {
  display: grid;
  grid-template-columns: minmax(21rem, 1fr) minmax(0, 1.3fr) 18.75rem;
  gap: .75rem 2.25rem;
  align-items: center;
  padding-block: .75rem;
  border: 1px solid var(--border);
}

.tolerance p { margin: 0 }

.tolerance.is-stale :is(.savings, .fidelity, .rule-counts) {
  opacity: .45;
  transition: opacity .2s .25s;
}

.headline { font: 1.65rem/1.3 var(--serif); font-variant-numeric: lining-nums tabular-nums }
.headline b { color: var(--tight) }
.slider { display: grid; grid-template-columns: minmax(0, 1fr) auto; column-gap: 1.25rem }
.slider > [for] { display: block; justify-self: end; font-variant-numeric: tabular-nums }
.round-to { grid-area: 1 / 2 / span 3; align-self: start }
.slider input { width: 100%; margin: 0; accent-color: var(--tight) }
.rule-counts { display: flex; gap: 2px; align-items: end; height: 2.25rem; padding-inline: 4px }

.rule-counts span {
  flex: 1;
  min-height: 1px;
  border-radius: 2px 2px 0 0;
  background: color-mix(in srgb, var(--tight) 25%, var(--sheet));
  transition: height .25s;
}

.rule-counts .chosen { background: var(--tight) }
.unrounded { color: var(--flag) }

@media (width < 70rem) {
  .tolerance { grid-template-columns: minmax(0, 1fr) 18.75rem }
  .slider { grid-column: 1 / -1; order: 1 }
}

@media (width < 48rem) {
  .tolerance { grid-template-columns: minmax(0, 1fr) }
  .slider { order: 0 }
}

/* The listings */

.class-list { align-content: start }
.class-lists { --gap: 2.5rem; --column-width: 24rem }
.class-list code, .refusal, .waiting, .without-plain { overflow-wrap: anywhere }
.class-list .own { display: block; color: var(--muted-foreground) }
.class-list:focus { outline: none }
.edit-class { display: inline-flex; gap: .4rem; align-items: center; min-height: 2rem }
.edit-class svg { flex: none; width: .9rem; color: var(--muted-foreground) }
.edit-class:hover svg { color: var(--foreground) }
.left-out button { max-width: 100%; height: auto; white-space: normal }
b.mine { color: var(--tight) }
.class-editor .chip { max-width: 100%; height: auto; white-space: normal }
.class-editor { overflow-wrap: anywhere }
.class-editor .rename button { align-self: end }
.class-editor .rename label { flex: 1 }
.class-editor textarea { min-height: 9rem; max-height: 45vh; font-family: var(--font-mono) }
.class-editor .members { --gap: .35rem }

.waiting {
  align-self: center;
  padding: .05rem .35rem;
  border: 1px dashed var(--muted-foreground);
  border-radius: 3px;
  font: .8rem var(--font-sans);
}

.waiting small { color: var(--muted-foreground) }

/* A narrower window needs this room for the letters. */
@media (width >= 60rem) {
  .class-list th:first-child { width: 13rem }
}

/* The map */

.map { margin: 0; padding: .75rem }
/* The space below is for the zoom buttons. */
.drawing { display: block; width: 100%; margin: 0 auto 3rem; cursor: crosshair }
.map .cells { fill: var(--tight) }
.map .cells.loose { fill: var(--loose) }
.drawing line { stroke: var(--foreground); stroke-opacity: .13 }

.drawing text {
  fill: var(--foreground);
  font: 17px Times, "Liberation Serif", serif;
  text-anchor: middle;
  dominant-baseline: central;
}

.drawing text.own { fill: var(--tight); font-weight: 700; text-decoration: underline }
.drawing text.suspect { fill: var(--flag) }
.exception-marks { stroke: var(--foreground); stroke-width: 4; stroke-linecap: round }
.oversight-marks { stroke: var(--flag); stroke-width: 6.5; stroke-linecap: round }

.crosshair {
  fill: var(--foreground);
  fill-opacity: .05;
  stroke: var(--foreground);
  stroke-opacity: .55;
}

.legend {
  display: flex;
  flex-wrap: wrap;
  gap: .1rem 1rem;
  margin: 0 0 .4rem;
  color: var(--muted-foreground);
  font-size: .8rem;
}

.legend > :first-child { margin-right: auto }
.legend i { display: inline-block; width: .65rem; height: .65rem; margin-right: .35rem }
.legend u { margin-right: .35rem; color: var(--tight); font-weight: 700 }
.legend .tight { background: var(--tight) }
.legend .loose { background: var(--loose) }
.legend .exception { border-radius: 50%; background: var(--foreground); scale: .6 }
.legend .flag { border-radius: 50%; background: var(--flag); scale: .85 }

.inspector { --gap: .75rem }
.inspector > .specimen { justify-content: center; overflow: hidden; font-size: 6rem }
.inspector .letters { display: grid; grid-template-columns: 1fr 1fr; gap: .5rem }
.inspector [role=listbox] { max-height: 16rem; overflow: auto }
.inspector input { width: 100%; min-width: 0 }

.facts {
  display: grid;
  grid-template-columns: 6.5rem minmax(0, 1fr);
  gap: .35rem .75rem;
  align-items: baseline;
  margin: 0;
  overflow-wrap: anywhere;
}

.facts dt { color: var(--muted-foreground); font-weight: 400 }
.facts dd { margin: 0 }
.facts .inventory { font-size: 1.1rem }

.suggestion {
  --gap: .5rem;
  padding: .7rem .8rem;
  border-radius: var(--radius);
  background: color-mix(in srgb, var(--flag) 8%, var(--sheet));
}

.suggestion b { color: var(--flag) }

/* The proof */

.proof > .row { align-items: end }
.proof-text { flex: 1 1 16rem }
.font-settings { align-items: end }
.font-settings label { width: 6rem }

.proof-lines {
  display: grid;
  grid-template-columns: 4.5rem auto;
  gap: 0 .5rem;
  align-items: baseline;
  justify-content: start;
  overflow-x: auto;
}

.proof-line {
  position: relative;
  margin: 0;
  padding-bottom: 1rem;
  font-size: clamp(2.4rem, 5vw, 3.6rem);
}

.gap { position: relative; align-self: stretch }

.gap small {
  position: absolute;
  top: 100%;
  translate: -65% -.3rem;
  color: var(--muted-foreground);
  font: .66rem var(--font-sans);
}

.gap.changed small { color: var(--flag); font-weight: 700 }

/* The export */

.export { --code-max-height: 62vh }
.export-formats label { display: flex; gap: .6rem; align-items: start }
.export-formats small { display: block; color: var(--muted-foreground) }
.loose-ends .merged { overflow-wrap: anywhere }
