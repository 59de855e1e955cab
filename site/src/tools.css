.tools { display: grid; grid-template-columns: 1fr 1fr; gap: 8px }
.tool[aria-pressed="true"] { background: var(--wood); color: var(--paper) }
#copy-link { grid-column: 1 / -1 }

@media (width < 56.25em) {
  .tools { position: relative; grid-area: tools; grid-template-columns: repeat(6, minmax(0, 1fr)); gap: 4px }
  .tool { flex-direction: column; gap: 2px; height: 3.125rem; padding: 0; font-size: 0.72rem }
  #copy-link { flex-direction: row; gap: 6px; height: 2.5rem }
}

@media (width < 20em) {
  .tools { grid-template-columns: repeat(3, minmax(0, 1fr)) }
}

/* In a short window, a row for Copy link would take the last of the log's room. */
@media (width >= 56.25em) and (height < 30em) {
  .tools:has(#copy-link) { grid-template-columns: repeat(4, minmax(0, 1fr)); gap: 4px }
  .tools:has(#copy-link) .tool { flex-direction: column; gap: 2px; height: 3.125rem; padding: 0; font-size: 0.72rem }
  #copy-link { grid-column: span 2 }
}
