.order, .aim, .hint { fill: none; stroke-linecap: round; stroke-linejoin: round }
ellipse { stroke-width: 2.5 }

/* A thread is a colored cord, a route is a white lane with dark edges, and the hint is gold beads. */
.order, .aim { stroke: var(--panel) }
.order { opacity: 0.7 }
.edge { stroke-width: calc(13px * var(--zoom, 1)) }
.core { stroke: white; stroke-width: calc(8px * var(--zoom, 1)) }
.aim ellipse { fill: #fff8 }

.hint { stroke: #7a5500 }
.hint path { stroke-dasharray: 0 calc(20px * var(--zoom, 1)); animation: march 0.7s linear infinite }
.hint .edge { stroke-width: calc(11px * var(--zoom, 1)) }
.hint .core { stroke: #ffc629 }
.hint ellipse { fill: #ffd75eaa; stroke: #b5820a; animation: pulse 0.6s ease-in-out infinite alternate }

@container (max-width: 600px) {
  .order, .aim, .hint { --zoom: 1.5 }
}

@keyframes march { to { stroke-dashoffset: calc(-20px * var(--zoom, 1)) } }
@keyframes pulse { to { scale: 1.25 } }
