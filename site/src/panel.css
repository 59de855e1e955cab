.panel { width: min(560px, 100vw - 20px); max-width: none; background: var(--paper); color: var(--ink) }
.wide { width: min(860px, 100vw - 20px) }
header { display: flex; align-items: center; justify-content: space-between }
h2 { margin: 0; font: 700 1.6rem var(--font-heading) }
