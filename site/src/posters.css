section { padding: 12px; border-radius: 12px; background: var(--wood); box-shadow: var(--lift) }
h2 { margin: 0 0 10px; color: var(--paper); font: 700 1.15rem var(--font-heading); text-align: center }
ul { display: flex; flex-wrap: wrap; justify-content: center; gap: 10px; margin: 0; padding: 0; list-style: none }

.poster {
  display: grid;
  justify-items: center;
  width: calc(50% - 5px);
  padding: 8px 4px 4px;
  border-radius: 3px;
  background: #efdfb8;
  box-shadow: 0 2px 3px rgb(0 0 0 / 0.3);
  rotate: -1.5deg;
}

.poster:nth-child(even) { rotate: 1.5deg }
.poster:only-child { width: 68% }
/* Three rows of portraits share the height that the title and the words leave. */
.poster .portrait { width: min(76%, (100dvh - 23.125rem) / 3) }
.portrait { --motion: paused; display: block; overflow: visible }
.poster:hover .portrait { --motion: running }
b { font: 700 1.3rem var(--font-heading); letter-spacing: 0.06em }
p { margin: 10px 0 0; color: var(--paper); font-size: 0.82rem; text-align: center }
.spotted { color: var(--alarm); text-decoration: underline 3px; text-underline-offset: 3px }
.threat { background: #f9cdb8; box-shadow: 0 0 0 3px #f0705a }
.loose { background: #f4b9a4; transition: background 0.3s }

@media (width < 56.25em), (height < 30em) {
  .poster { padding: 3px 0 0 }
  .poster .portrait { width: 1.875rem }
  ul { gap: 5px }
  b { font-size: 0.92rem; letter-spacing: 0.02em }
  .spotted { text-decoration-thickness: 2px; text-underline-offset: 1px }
  p { display: none }
}

@media (width < 56.25em) {
  section { display: flex; align-items: center; gap: 8px; padding: 6px 8px }
  h2 { flex: none; width: 3.4em; margin: 0; font-size: 0.8rem; line-height: 1.05 }
  ul { flex: 1; flex-wrap: nowrap }
  .poster, .poster:only-child { flex: 0 1 4.75rem }
  .crowded { container-type: inline-size }
  .crowded b { font-size: min(0.92rem, 5cqw) }
}

@media (width < 20em) {
  section { display: block }
  h2 { width: auto; margin-bottom: 6px }
  ul { flex-wrap: wrap }
  .poster, .poster:only-child { flex: none; width: auto; min-width: 2.75rem; padding-inline: 4px }
  .crowded b { font-size: 0.92rem }
}
