.order, .aim { fill: none; stroke: var(--panel); stroke-linecap: round }
.order { opacity: 0.45 }
path { stroke-width: 7; stroke-dasharray: 0 14 }
ellipse { stroke-width: 2.5 }
.aim ellipse { fill: #e9b94988 }

.hint { fill: none; stroke: #b5820a; stroke-linecap: round }
.hint path { animation: march 0.5s linear infinite }
.hint ellipse { fill: #ffd75eaa; animation: pulse 0.6s ease-in-out infinite alternate }

@keyframes march { to { stroke-dashoffset: -14 } }
@keyframes pulse { to { scale: 1.25 } }
