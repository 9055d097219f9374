.announcer { display: grid; gap: 0.15rem; padding: 0.55rem 0.9rem }
p { display: grid; grid-template-columns: auto 1fr; align-items: center; gap: 0.6rem; margin: 0; font-size: 1rem }
.prompt { color: var(--brass) }

/* Each has room for two lines, so that the buttons below don't jump about. */
@container (max-width: 720px) {
  p { min-height: 2.5em; font-size: 0.9rem; line-height: 1.25 }
}
