.pitch { font-size: 1.05rem; line-height: 1.5 }
.shifts { display: grid; flex: 1; gap: 0.75rem; max-height: 32rem }

.ticket {
  display: grid;
  grid-template-columns: 4.5rem 1fr;
  align-items: stretch;
  gap: 0;
  padding: 0;
  overflow: hidden;
  border-radius: 8px;
  background: var(--cream);
  color: var(--ink);
  text-align: start;
  white-space: normal;
  cursor: pointer;
  transition: rotate 0.15s;
}

.ticket:hover { rotate: -1.2deg }
.ticket:focus-visible { outline: 3px solid var(--brass); outline-offset: 3px }

.stub {
  display: grid;
  place-content: center;
  border-right: 2px dashed #0005;
  background: #dcc79e;
  font-size: 0.85rem;
  text-align: center;
}

.stub b { font-size: 1.1rem }
.ticket:first-child .stub, .ticket:hover .stub { background: var(--brass) }
.details { display: grid; align-content: center; gap: 0.15rem; padding: 0.55rem 0.8rem; font-size: 0.85rem; line-height: 1.25 }
.details strong { font: 700 1.2rem var(--font-heading) }
.record { color: #74591f; font-weight: 700 }

h2 { font-size: 1.8rem }
