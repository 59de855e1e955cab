.score { display: flex; justify-content: space-evenly; margin: 0; text-align: center }
.score div { display: flex; flex-direction: column-reverse }
dt { font-size: 0.78rem; color: var(--faded-ink) }
dd { margin: 0; font: 700 2.1rem/1 var(--font-heading); font-variant-numeric: lining-nums }
.over { color: var(--alarm) }

.logbook { display: flex; flex-direction: column; overflow-y: auto }
ol { flex: none; margin: 0; padding: 0; list-style: none }
li { display: flex; align-items: center; gap: 10px; height: 1.875rem; margin: 0; padding: 0 8px; border-top: 1px solid var(--paper-edge); color: #2c6479 }
.back { flex-direction: row-reverse; color: #8a5430 }
b { font: 700 1.1rem var(--font-heading); letter-spacing: 0.1em }

/* Blank lines get only the room that's left, so the log's end is always the latest crossing. */
.blanks { flex: 0 1 auto; overflow: hidden; border-bottom: 1px solid var(--paper-edge) }
.blanks li { color: var(--paper-edge) }
