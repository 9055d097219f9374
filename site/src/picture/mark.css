.mark { --tint: var(--ink); font-size: 16px }
.splits { --tint: var(--good) }
.joins { --tint: var(--alarm) }

.mark, .mark > g { color: white }
.plate { fill: var(--tint); stroke: white; stroke-width: 1.5; stroke-linejoin: round }
.glyph { stroke: currentColor; stroke-width: 3; stroke-linecap: round }
text { fill: currentColor; font-weight: 700; text-anchor: middle }

.steamy > g { color: var(--tint) }
.steamy .plate { fill: white; stroke: var(--tint) }

@container (max-width: 600px) {
  .mark { scale: 1.35 }
}
