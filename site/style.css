@import "stet/look";

@palette { color: #e0b45c; gray: warm }

:root {
  --font-heading: "Iowan Old Style", "Palatino Linotype", Palatino, Georgia, "Liberation Serif", serif;
  --radius: 10px;
  --baize: #0f2422;
  --ivory: #f6efdc;
  --parchment: #cfc6ae;
  --brass: #e0b45c;
}

html, body { background: var(--baize) }

.app {
  display: flex;
  flex-direction: column;
  min-height: 100dvh;
  color: var(--ivory);
  background: radial-gradient(120% 100dvh at 45% 45dvh, #1b3f39, var(--baize) 70%);
}

.masthead { display: flex; align-items: center; gap: 0.25rem; padding: 0.5rem 1.25rem }
.masthead h1 { margin: 0 auto 0 0; font-size: 1.25rem; font-weight: 500; color: var(--brass) }

.desk { flex: 1; display: grid; grid-template-rows: auto minmax(16rem, 1fr); padding: 0 1.25rem 1rem }
.speech h2 { margin: 0; font-size: 1.75rem; font-weight: 500 }

.counter { position: relative }
.counter canvas { position: absolute; inset: 0; width: 100%; height: 100% }
