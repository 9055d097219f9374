@import "stet/look";

@palette { color: #e9b949; gray: warm }

:root {
  --font-heading: "Iowan Old Style", "Palatino Linotype", Georgia, "Liberation Serif", serif;
  --night: #0f2624;
  --panel: #183834;
  --rule: #33574f;
  --brass: #e9b949;
  --cream: #f7edd8;
  --faded: #b4c7bc;
  --ink: #2c2420;
  --leather: #a5622f;
  --alarm: #c62f24;
  --good: #177245;
}

body, main { background: var(--night); color: var(--cream) }
h1, h2 { font-family: var(--font-heading) }
h1 { font-size: 1.7rem; line-height: 1; font-weight: 400 }
h1 em { display: block; color: var(--brass); font-size: 1.95em; font-weight: 700 }

/* The stage is as wide as it can be while all of its height stays in the window. */
.game {
  display: grid;
  grid-template-columns: minmax(0, max(30rem, (100dvh - 11.5rem) * 960 / 620)) 19rem;
  gap: 1.5rem;
  place-content: center;
  min-height: 100dvh;
  padding: 1rem 1.25rem;
}

.stage {
  container-type: inline-size;
  align-self: start;
  overflow: hidden;
  border: 2px solid #8a6d2b;
  border-radius: 14px;
  background: #121514;
  box-shadow: 0 18px 50px #0008;
}

button:where(:not(.plain, .primary)) { background: #26504a; color: var(--cream) }
button:where(:not(.plain, .primary):hover) { background: #32665e }
dialog { background: var(--panel); color: var(--cream) }

.game > aside { display: flex; flex-direction: column; gap: 1rem }

@media (max-height: 480px) {
  .game { grid-template-columns: minmax(0, calc((100dvh - 6.5rem) * 960 / 620)) 19rem; padding: 0.5rem }
}

@media (max-width: 620px), (max-width: 1024px) and (orientation: portrait) {
  .game { grid-template-columns: minmax(0, 1fr); align-content: start; gap: 0.75rem; padding: 0 0 1rem }
  .stage { border-width: 0 0 2px; border-radius: 0 }
  .game > aside { padding-inline: 0.75rem }
}

@media (prefers-reduced-motion: reduce) {
  main * { animation: none !important; transition: none !important }
}
