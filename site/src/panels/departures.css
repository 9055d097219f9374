.departures { display: grid; grid-template-columns: repeat(4, minmax(0, 1fr)); margin: 0; padding: 0; list-style: none }

.sign {
  display: grid;
  grid-template-columns: 1fr auto;
  align-items: center;
  gap: 0.15rem 0.5rem;
  margin: 0;
  padding: 0.4rem 0.8rem 0.5rem;
  border-inline: 1px solid #ffffff10;
  white-space: nowrap;
}

.destination { font: 700 1.15rem var(--font-heading) }
.countdown { color: var(--brass); font: 700 1.25rem ui-monospace, monospace }
:is(.can_hold, .worn_out) .countdown { color: #ff8a7a }
.closed :is(.destination, .countdown) { color: #8b948f }

.notice {
  display: block;
  grid-column: 1 / -1;
  height: 1.8rem;
  min-height: 0;
  padding: 0;
  border-radius: 5px;
  background: #ffffff0c;
  color: var(--faded);
  font-size: 0.85rem;
  line-height: 1.8rem;
  text-align: center;
}

button.notice { background: var(--brass); color: var(--ink); font-weight: 700; cursor: pointer }
.held button.notice { background: #8fe0ae }

@container (max-width: 720px) {
  .sign { grid-template-columns: 1fr; gap: 0; padding-inline: 0.15rem; text-align: center }
  .destination { font-size: 0.95rem }
  .notice { font-size: 0.72rem }
}
