.bubble { fill: white; stroke: var(--ink); stroke-width: 1.5; animation: pop 0.18s ease-out }
text { fill: var(--ink); stroke: none; font-size: 15px; font-weight: 700; text-anchor: middle }
[data-tone=good] { fill: var(--good); stroke: white }
[data-tone=bad] { fill: var(--alarm); stroke: white }
:is([data-tone=good], [data-tone=bad]) text { fill: white }

@keyframes pop { from { scale: 0.4; opacity: 0 } }

@container (max-width: 600px) {
  .bubble { scale: 1.5 }
}
