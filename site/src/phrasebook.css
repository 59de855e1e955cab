p { margin: 0 }
h3 { margin: 16px 0 8px; font: 700 1.1rem var(--font-heading) }
.words { display: grid; grid-template-columns: repeat(auto-fill, minmax(78px, 1fr)); gap: 5px }
button { padding: 0; font-family: var(--font-heading); font-weight: 700; letter-spacing: 0.04em }
