.tools { display: grid; grid-template-columns: 1fr 1fr; gap: 8px }
.tool { border-color: var(--paper-edge); background: #fffdf6 }
