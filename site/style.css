@import "stet/look";

@palette { color: #e0b45c; gray: warm }

:root {
  --font-heading: "Iowan Old Style", "Palatino Linotype", Palatino, Georgia, "Liberation Serif", serif;
  --radius: 10px;
  --baize: #0f2422;
  --ivory: #f6efdc;
  --parchment: #cfc6ae;
  --brass: #e0b45c;
}

html, body { background: var(--baize) }

.app {
  display: flex;
  flex-direction: column;
  min-height: 100dvh;
  color: var(--ivory);
  background: radial-gradient(120% 100dvh at 45% 45dvh, #1b3f39, var(--baize) 70%);
}

.masthead { display: flex; align-items: center; gap: 0.25rem; padding: 0.5rem 1.25rem }
.masthead h1 { margin: 0 auto 0 0; font-size: 1.25rem; font-weight: 500; color: var(--brass) }

.desk { flex: 1; display: grid; grid-template-rows: auto minmax(16rem, 1fr) auto; padding: 0 1.25rem 1rem }

/* The height is fixed so that the canvas doesn't jump when the clerk's words change. */
.speech { display: flex; align-items: center; justify-content: center; gap: 1rem; height: 6rem }
.speech > div { flex: 0 1 44rem }
.speech h2 { margin: 0; font: 500 clamp(1.15rem, 2.3vw, 1.8rem) / 1.15 var(--font-heading) }
.speech p { margin: 0.25rem 0 0; font: italic clamp(0.95rem, 1.5vw, 1.15rem) / 1.2 var(--font-heading); color: var(--parchment) }
.clerk { flex: none; width: clamp(3.25rem, 7vw, 4.75rem) }

.counter { position: relative }
.counter canvas { position: absolute; inset: 0; width: 100%; height: 100%; cursor: pointer }

/* A long press is how rice is poured, so it mustn't select text or scroll the page. */
.counter canvas, .controls button {
  touch-action: none;
  user-select: none;
  -webkit-user-select: none;
  -webkit-touch-callout: none;
}

.controls { display: flex; justify-content: center; gap: 0.75rem; padding-top: 0.5rem }
.controls button { height: 3rem; padding-inline: 1.1rem; font-size: 1rem; white-space: nowrap }
.controls button.primary { min-width: min(16rem, 34vw) }
.controls button.held { translate: 0 2px; filter: brightness(1.15) }
.controls .shortcut { margin-inline-start: 0.3rem; opacity: 0.75 }

@media (hover: none), (max-width: 46rem) {
  .controls .shortcut { display: none }
}
