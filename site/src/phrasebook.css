p { margin: 0 }
h3 { margin: 16px 0 8px; font: 700 1.1rem var(--font-heading) }
.words { display: grid; grid-template-columns: repeat(auto-fill, minmax(4.875rem, 1fr)); gap: 5px }
.words button { flex-direction: column; gap: 0; padding: 0; font-family: var(--font-heading); font-weight: 700; letter-spacing: 0.04em }
.mine { font: italic 400 0.75rem/1 var(--font-heading); letter-spacing: 0; color: inherit }
.words button:has(.mine) { border: 1px dashed var(--wood); line-height: 1.1 }

form { display: grid; grid-template-columns: minmax(0, 18rem) auto; gap: 8px; margin: 4px 0 12px }
form > * { margin: 0 }
form button { place-self: end start }
form [role=status] { font-weight: 700 }
form p { grid-column: 1 / -1 }
form p:empty { position: absolute }
input { font: 700 1.1rem var(--font-heading); letter-spacing: 0.04em }
