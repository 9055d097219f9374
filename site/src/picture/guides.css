.order, .aim { fill: none; stroke: var(--panel); stroke-linecap: round }
.order { opacity: 0.45 }
path { stroke-width: 7; stroke-dasharray: 0 14 }
ellipse { stroke-width: 2.5 }
.aim ellipse { fill: #e9b94988 }
