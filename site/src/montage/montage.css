.montage {
  display: grid;
  grid-template-columns: minmax(0, 1fr) minmax(0, 1fr);
  align-content: center;
  gap: 1.5rem 2.25rem;
  max-width: 80rem;
  min-height: 100dvh;
  margin-inline: auto;
  padding: 1.25rem 1.5rem;
}

header { display: flex; flex-wrap: wrap; grid-column: 1 / -1; align-items: center; justify-content: space-between; gap: 1rem }
h1 { color: var(--brass); font-size: clamp(1.9rem, 4vw, 3rem); font-style: italic; font-weight: 700; outline: none }
header p { display: flex; align-items: center; gap: 0.7rem; margin-top: 0.5rem; font-size: 1.15rem }
header :global(.stars) { color: var(--brass); font-size: 1.4em }

.projector { display: grid; align-content: start; gap: 1.1rem }
.projector .row { justify-content: center }

.everybody { display: grid; grid-template-columns: repeat(2, minmax(0, 1fr)); align-content: start; gap: 0.5rem; font-size: 1.15rem }
.crowded { grid-template-columns: repeat(auto-fill, minmax(10.3rem, 1fr)); font-size: 0.9rem }

.everybody button {
  display: grid;
  grid-template-columns: auto 1fr;
  align-content: center;
  gap: 0 0.6em;
  height: auto;
  min-height: 4.3em;
  padding: 0.3em 0.6em;
  border-radius: 8px;
  background: var(--panel);
  font-size: inherit;
  line-height: 1.2;
  text-align: start;
  white-space: normal;
  cursor: pointer;
}

.everybody [aria-pressed=true] { box-shadow: inset 0 0 0 2px var(--brass) }
.item { display: grid; grid-row: span 2; align-self: center; place-content: center; width: 1.9em; height: 1.9em; border-radius: 50%; background: #f3a08c; color: var(--ink); font-size: 1.3em }
.right .item { background: #8fe0ae }
.right strong::after { content: " ✓"; color: #8fe0ae }
.contents { color: var(--faded); font-size: 0.88em }

@media (max-width: 860px) {
  .montage { grid-template-columns: minmax(0, 1fr); padding-inline: 0.9rem }
  .everybody { font-size: 0.9rem }
}
