.tools { display: grid; grid-template-columns: 1fr 1fr; gap: 8px }
.tool[aria-pressed="true"] { background: var(--wood); color: var(--paper) }
#copy-link { grid-column: 1 / -1 }
