.panel { width: min(35rem, 100vw - 20px); max-width: none; background: var(--paper); color: var(--ink) }
.wide { width: min(53.75rem, 100vw - 20px) }
header { display: flex; flex-wrap: nowrap; align-items: center; justify-content: space-between }
h2 { margin: 0; font: 700 1.6rem var(--font-heading) }
