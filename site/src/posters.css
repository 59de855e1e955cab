section { padding: 12px; border-radius: 12px; background: var(--wood); box-shadow: var(--lift) }
h2 { margin: 0 0 10px; color: var(--paper); font: 700 1.15rem var(--font-heading); text-align: center }
ul { display: flex; flex-wrap: wrap; justify-content: center; gap: 10px; margin: 0; padding: 0; list-style: none }

.poster {
  display: grid;
  justify-items: center;
  width: calc(50% - 5px);
  padding: 8px 4px 4px;
  border-radius: 3px;
  background: var(--dark-paper);
  box-shadow: 0 2px 3px rgb(0 0 0 / 0.3);
  rotate: -1.5deg;
}

.poster:nth-child(even) { rotate: 1.5deg }
.poster:only-child { width: 68% }
/* Three rows of portraits share the height that the title and the words leave. */
.poster .portrait { width: min(76%, (100dvh - 23.125rem) / 3) }
.portrait { --motion: paused; display: block; overflow: visible }
.poster:hover .portrait { --motion: running }
b { font: 700 1.3rem var(--font-heading); letter-spacing: 0.06em }
p { margin: 10px 0 0; color: var(--paper); font-size: 0.82rem; text-align: center }
.spotted { color: var(--alarm); text-decoration: underline 3px; text-underline-offset: 3px }
.threat { background: #f9cdb8; box-shadow: 0 0 0 3px #f0705a }
.loose { background: #f4b9a4; transition: background 0.3s }
