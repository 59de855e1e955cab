.tools { display: grid; grid-template-columns: 1fr 1fr; gap: 8px }
.tool[aria-pressed="true"] { background: var(--wood); color: var(--paper) }
#copy-link { grid-column: 1 / -1 }

@media (max-width: 899px) {
  .tools { position: relative; grid-area: tools; grid-template-columns: repeat(6, minmax(0, 1fr)); gap: 4px }
  .tool { flex-direction: column; gap: 2px; height: 50px; padding: 0; font-size: 0.72rem }
  #copy-link { flex-direction: row; gap: 6px; height: 40px }
}

/* In a short window, a row for Copy link would take the last of the log's room. */
@media (min-width: 900px) and (max-height: 479px) {
  .tools:has(#copy-link) { grid-template-columns: repeat(4, minmax(0, 1fr)); gap: 4px }
  .tools:has(#copy-link) .tool { flex-direction: column; gap: 2px; height: 50px; padding: 0; font-size: 0.72rem }
  #copy-link { grid-column: span 2 }
}
