@import "stet/look";

@palette { color: #e0b45c; gray: warm }

:root {
  --font-heading: "Iowan Old Style", "Palatino Linotype", Palatino, Georgia, "Liberation Serif", serif;
  --radius: 10px;
  --baize: #0f2422;
  --ivory: #f6efdc;
  --parchment: #cfc6ae;
  --brass: #e0b45c;
  --over: #ee7f4f;
  --short: #7cc4e8;
  --line: rgb(246 239 220 / 0.16);
}

html, body { background: var(--baize) }

.app {
  outline: none;
  display: flex;
  flex-direction: column;
  min-height: 100dvh;
  color: var(--ivory);
  background: radial-gradient(120% 100dvh at 45% 45dvh, #1b3f39, var(--baize) 70%);
}

.masthead { display: flex; align-items: center; gap: 0.25rem; height: 3.25rem; padding: 0 1.25rem }
.masthead h1 { margin: 0; font-size: 1.3rem; font-weight: 500; letter-spacing: 0; color: var(--brass) }
.masthead p { margin: 0; font: italic 1rem var(--font-heading); color: var(--parchment) }
.masthead .tagline { flex: 1; padding: 0.2rem 0 0 0.75rem }
.masthead .place { display: none; padding-inline: 0.5rem }

dialog, .toast { background: #16332f; color: var(--ivory) }
dialog h2 { font: 500 1.5rem var(--font-heading) }
.help p { font-size: 1rem; color: var(--ivory) }
.ledger-dialog { width: 60rem; text-align: start }
.ledger-dialog .ledger { max-height: 55dvh; margin-top: 0.75rem }
.ledger-dialog .ledger :is(table, thead, tr, th, td) { background: #16332f }

.app button:not(.primary, .danger, .ghost, th *) { background: rgb(246 239 220 / 0.1) }
.app button:not(.primary, .danger, th *, :disabled):hover { background: rgb(246 239 220 / 0.18) }

.office { display: grid; grid-template-columns: minmax(0, 1fr) auto; align-items: start; gap: 0 2rem; padding: 0 1.25rem }

.desk {
  display: grid;
  grid-template: auto minmax(10rem, 1fr) auto / minmax(0, 1fr);
  min-height: calc(100svh - 3.25rem);
  padding-bottom: 1rem;
}

/* The height is fixed so that the canvas doesn't jump when the clerk's words change. */
.speech { display: flex; align-items: center; justify-content: center; gap: 1rem; height: 6rem }
.speech > div { flex: 0 1 44rem }
.speech h2 { margin: 0; font: 500 clamp(1.15rem, 2.3vw, 1.8rem) / 1.15 var(--font-heading) }
.speech p { margin: 0.25rem 0 0; font: italic clamp(0.95rem, 1.5vw, 1.15rem) / 1.2 var(--font-heading); color: var(--parchment) }
.clerk { flex: none; width: clamp(3.25rem, 7vw, 4.75rem) }

.counter { position: relative }
.counter canvas { position: absolute; inset: 0; width: 100%; height: 100%; cursor: pointer }

/* A long press is how rice is poured, so it mustn't select text or scroll the page. */
.counter canvas, .controls button {
  touch-action: none;
  user-select: none;
  -webkit-user-select: none;
  -webkit-touch-callout: none;
}

.controls { display: flex; justify-content: center; gap: 0.75rem; padding-top: 0.5rem }
.controls button { height: 3rem; padding-inline: 1.1rem; font-size: 1rem; white-space: nowrap }
.controls button.primary { min-width: min(16rem, 34vw) }
.controls button.held { translate: 0 2px; filter: brightness(1.15) }
.controls .shortcut { margin-inline-start: 0.3rem; opacity: 0.7 }
.controls kbd { color: inherit; border-color: currentColor; background: none }

@media (hover: none), (max-width: 46rem) {
  .controls .shortcut { display: none }
}

.progress { align-self: center; display: grid; gap: 0.7rem; width: 13rem; padding-bottom: 1.5rem; text-align: center }
.progress h2 { margin: 0; font: 500 1.25rem var(--font-heading) }
.progress p { margin: 0; color: var(--parchment) }

.progress .promise { font: italic 1rem / 1.25 var(--font-heading) }

.chessboard {
  display: grid;
  grid-template: repeat(8, 1fr) / repeat(8, 1fr);
  aspect-ratio: 1;
  border: 4px solid #97744a;
  border-radius: 3px;
}
.chessboard > div { display: grid; place-items: center; background: #2b190f }
.chessboard > .pale { background: #56381f }
.chessboard > .current { box-shadow: inset 0 0 0 2px var(--brass) }

/* A token's shape says which way a pour missed, and its size says how far. */
.token { display: inline-block; width: 50%; aspect-ratio: 1; border-radius: 50%; background: var(--ivory) }
.token.wide { width: 78% }
.token.short { border-radius: 0; background: var(--short); clip-path: polygon(0 10%, 100% 10%, 50% 95%) }
.token.over { border-radius: 0; background: var(--over); clip-path: polygon(0 90%, 100% 90%, 50% 5%) }
.token.exact { width: 60%; background: var(--brass); box-shadow: 0 0 0 2px var(--ivory), 0 0 8px 2px var(--brass) }

.legend { display: grid; grid-template-columns: auto auto; justify-content: center; gap: 0 1.25rem; text-align: start; margin: 0; padding: 0; list-style: none; font-size: 0.78rem; color: var(--parchment) }
.legend li { margin: 0 }
.legend .token { width: 0.65rem; margin-inline-end: 0.35rem }

/* A report and the archive share these. */
.report { display: grid; gap: 1.25rem; width: min(70rem, 100%); margin: 0 auto; padding: 1rem 1.25rem 4rem }
.report > * { min-width: 0 }
.report p { margin: 0 }

.panel {
  display: flex;
  flex-direction: column;
  gap: 0.6rem;
  padding: 1.1rem 1.25rem;
  border: 1px solid var(--line);
  border-radius: var(--radius);
  background: rgb(0 0 0 / 0.2);
}
.panel h3 { margin: 0; font: 500 1.35rem var(--font-heading) }
.panel small { color: var(--parchment) }

@media (max-width: 62rem) {
  .masthead .place { display: block }
  .office { grid-template-columns: minmax(0, 1fr) }
  .progress { justify-self: center; width: 16rem; padding-top: 1rem }
}

@media (max-width: 54rem) {
  .report { max-width: 36rem; padding-inline: 0.75rem }
}

@media (max-width: 34rem) {
  .masthead h1 { flex: 1; font-size: 1.15rem }
  .masthead .tagline { display: none }
  .masthead, .office { padding-inline: 0.6rem }
  .speech { gap: 0.6rem; height: 5.75rem }
  .speech h2 { font-size: min(1.15rem, 4.8vw) }
  .speech p { font-size: min(0.95rem, 4vw) }
  .controls { gap: 0.4rem }
  .controls button { flex: 1; padding-inline: 0.5rem; font-size: 0.95rem }
  .controls button svg { display: none }
}

/* On a phone that's held sideways, the buttons go beside the squares to leave them the height. */
@media (max-height: 30rem) and (min-width: 34rem) {
  .desk { grid-template: auto minmax(10rem, 1fr) / minmax(0, 1fr) 9rem; gap: 0 1rem; padding-bottom: 0.25rem }
  .speech { grid-column: span 2; height: 3.25rem }
  .speech .clerk { width: 2.5rem }
  .speech h2 { font-size: min(1.15rem, 2.7vw) }
  .controls { flex-direction: column; padding: 0 }
  .controls button.primary { min-width: 0 }
  .controls .shortcut, .controls svg { display: none }
}
