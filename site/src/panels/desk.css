.tallies { display: flex; justify-content: space-between; gap: 0.5rem; margin: 0 }
dt { color: var(--faded); font-size: 0.8rem }
dd { margin: 0; font: 700 1.5rem/2rem var(--font-heading); font-variant-numeric: lining-nums tabular-nums }

.peeks { display: flex; gap: 4px; padding-top: 2px }

.peeks span {
  width: 1.15rem;
  height: 1.7rem;
  background: linear-gradient(#8a7a45, #8a7a45) no-repeat bottom var(--rule);
  clip-path: polygon(30% 0, 70% 0, 100% 25%, 100% 100%, 0 100%, 0 25%);
}

.peeks .ready { background: radial-gradient(circle at 50% 24%, var(--night) 2px, var(--brass) 3px) }

.buttons { display: flex; gap: 0.4rem }
.buttons button:not(.icon) { flex: 1; padding-inline: 0.5rem }
.buttons [aria-pressed=true] { background: var(--brass); color: var(--ink) }

/* The list scrolls, so that the stage doesn't move as it grows. */
.mix-ups { flex: 1 0 9rem; contain: size; overflow: auto; padding: 0.8rem 0.9rem; border-radius: 8px; background: var(--cream); color: var(--ink) }
.mix-ups h2 { margin-bottom: 0.5rem; font-size: 1.2rem }
.mix-ups p, .loose-end { color: #665643 }
ul { display: grid; gap: 0.45rem; margin: 0; padding: 0; list-style: none }
li { display: flex; justify-content: space-between; gap: 0.6rem; margin: 0; padding-left: 0.55rem; font-size: 0.92rem }
.loop { border-left: 6px solid }
.loose-end { margin-left: 3px; border-left: 3px dashed #7b6a55 }
