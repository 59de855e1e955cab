form { display: grid; gap: 12px }
form > * { margin: 0 }
small { color: var(--faded-ink) }
#about-letters { margin-top: -8px }
.letters { font: 700 1.3rem var(--font-heading); letter-spacing: 0.08em }

.choices { display: flex; flex-wrap: wrap; gap: 6px }
.choices label { display: flex; align-items: center; gap: 6px; min-height: 44px; margin: 0; padding: 0 10px; border: 1px solid var(--paper-edge); border-radius: 10px; background: var(--dark-paper); cursor: pointer }
.choices label:has(:checked) { border-color: var(--alarm) }
.choices input { margin: 0 }
.likeness { width: 32px }

/* A refusal has to be seen, even where the form is taller than the window. */
footer { position: sticky; bottom: -1.5rem; padding-block: 8px; background: var(--paper); display: flex; flex-wrap: wrap; align-items: center; justify-content: end; gap: 8px }
footer p { flex: 1 0 100%; margin: 0 }
footer p:empty { position: absolute }
