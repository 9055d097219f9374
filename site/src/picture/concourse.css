.concourse { display: block; width: 100%; user-select: none; touch-action: none }
.shadow { fill: #3a2a1426 }

.name-plate { font-size: 13px; font-weight: 700; text-anchor: middle; fill: var(--ink) }
.name-plate rect { fill: #fffaf0e6 }
.name-plate circle { fill: var(--panel) }
.name-plate .platform { fill: white }

@media (max-width: 600px) {
  .name-plate { transform: translateY(-12px) scale(1.7) }
}
