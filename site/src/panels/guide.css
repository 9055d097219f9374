.handbook { display: grid; gap: 0.6rem; margin: 0; padding: 0; color: var(--faded); font-size: 0.88rem; line-height: 1.35; list-style: none }
.handbook li { display: grid; grid-template-columns: auto 1fr; gap: 0.7rem; margin: 0 }
.handbook :global(svg) { margin-top: 0.15rem; color: var(--brass); font-size: 1.15rem }

.legend { display: flex; justify-content: space-between; margin: 0; padding: 0; color: var(--faded); font-size: 0.8rem; list-style: none }
.legend li { display: flex; align-items: center; gap: 0.2rem; margin: 0 }
.legend svg { width: 1.35rem }

.keys { display: grid; grid-template-columns: auto 1fr; gap: 0.45rem 1rem; margin: 0; padding-top: 1rem; border-top: 1px solid var(--rule) }
dt { margin: 0; color: var(--brass); font-weight: 700 }
dd { margin: 0 }
.keys :global(kbd kbd) { min-width: 1.6em; background: var(--night); color: var(--brass); font-size: 0.9rem; font-weight: 700 }
