path { stroke-linecap: round; stroke-linejoin: round }
.leg { fill: none; stroke: var(--ink); stroke-width: 4.5; transform-origin: 0 -16px }
.sleeve { stroke-width: 6 }
.collar { fill: none; stroke: var(--cream); stroke-width: 2.5 }
.eyes { stroke: #1c1512; stroke-width: 2.6 }
.mouth { fill: none; stroke: #1c1512; stroke-width: 1.3 }
.hat { stroke: #0005; stroke-width: 1.2 }
.newspaper { fill: #fffdf6; stroke: #6d655c }
.newsprint { stroke: #6d655c; stroke-width: 2 }
.suitcase rect { fill: var(--leather); stroke: #5a3216; stroke-width: 1.5 }
.handle { fill: none; stroke: #5a3216; stroke-width: 2.2 }
.straps { stroke: #e2b574; stroke-width: 2.2 }

.figure { --pace: 0.45s }
:global(.hurrying) .figure { --pace: 0.16s }
:global(.walking) .leg { animation: stride var(--pace) ease-in-out infinite alternate }
:global(.walking) .leg.far { animation-direction: alternate-reverse }

.torso { transform-origin: 0 -14px; transition: rotate 0.2s }
:global(.bowing) .torso { rotate: 18deg }

/* The new bag flies over from the traveler in front. */
:global(.bowing) .suitcase { animation: change-hands 0.55s linear }

@keyframes stride { from { rotate: -22deg } to { rotate: 22deg } }

@keyframes change-hands {
  from { translate: 72px 0 }
  30% { translate: 52px -48px }
  50% { translate: 36px -58px }
  70% { translate: 20px -48px }
}
