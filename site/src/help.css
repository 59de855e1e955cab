ol { display: grid; gap: 10px; margin: 0 0 14px; padding-inline-start: 1.4em; font: 1.08rem/1.35 var(--font-heading) }
li { margin: 0 }
p { margin: 0 0 10px }
