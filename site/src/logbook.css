.score { display: flex; justify-content: space-evenly; margin: 0; text-align: center }
.score div { display: flex; flex-direction: column-reverse }
dt { font-size: 0.78rem; color: #6b5842 }
dd { margin: 0; font: 700 2.1rem/1 var(--font-heading); font-variant-numeric: lining-nums }
.over { color: var(--alarm) }

.logbook { margin: 0; padding: 0; list-style: none; overflow-y: auto }
li { display: flex; align-items: center; gap: 10px; height: 30px; margin: 0; padding: 0 8px; border-top: 1px solid var(--paper-edge); color: #2c6479 }
li:last-child { border-bottom: 1px solid var(--paper-edge) }
.back { flex-direction: row-reverse; color: #8a5430 }
.blank { color: var(--paper-edge) }
b { font: 700 1.1rem var(--font-heading); letter-spacing: 0.1em }

@media (max-width: 899px) {
  .score, .logbook { position: relative; border-radius: 10px; background: var(--paper) }
  .score { grid-area: score; align-items: center; gap: 18px; padding: 0 16px }
  dd { font-size: 1.35rem }
  dt { line-height: 1.1 }
  .logbook { grid-area: log; padding: 10px 14px }
}
