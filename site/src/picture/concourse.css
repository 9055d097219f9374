.concourse { display: block; width: 100%; user-select: none }
.playing { touch-action: none }
.pointing { cursor: pointer }
.aiming { cursor: crosshair }
.shadow { fill: #3a2a1426 }

.name-plate { font-size: 13px; font-weight: 700; text-anchor: middle; fill: var(--ink) }
.name-plate rect { fill: #fffaf0e6 }
.name-plate circle { fill: var(--panel) }
.name-plate .platform { fill: white }
.urgent { fill: white }
.name-plate.urgent rect { fill: var(--alarm) }

.tag { rotate: -10deg }
.tag path { stroke: #fffaf0; stroke-width: 1.5 }
.tag text { fill: white; font-size: 14px; font-weight: 700; text-anchor: middle }
.unread path { fill: #fffaf0; stroke: #a08c6c }
.unread text { fill: #665643 }
.own path { fill: var(--good) }

@container (max-width: 600px) {
  .name-plate { transform: translateY(-12px) scale(1.7) }
  .tag { scale: 1.5 }
}
