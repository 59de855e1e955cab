.helm {
  display: flex;
  align-items: center;
  gap: 12px;
  min-height: 4.75rem;
  padding: 4px 12px 4px 18px;
  border-radius: 14px;
  background: var(--paper);
  box-shadow: var(--lift);
}

p { flex: 1; margin: 0; font: 1.08rem/1.25 var(--font-heading) }
.notice, .alarm p { color: var(--alarm) }

button { flex: none; min-width: 9.2em; height: 3.25rem; font-size: 1.02rem; font-weight: 700 }
button:not(.ready) { background: #eadcba; color: #5e4c38 }

@media (width <= 32.5em), (width < 56.25em) and (height < 35em), (width >= 56.25em) and (width <= 68.75em) {
  .helm { gap: 8px; min-height: 4.5rem; padding: 4px 8px 4px 12px }
  p { font-size: 0.92rem; line-height: 1.14 }
  button { flex-direction: column; gap: 0; min-width: 6.6em; height: 3.5rem; padding: 0 6px; font-size: 0.9rem }
}

/* A mishap's story is long, and a bar that grew much to hold it would reach the near bank. */
@media (width < 40em) and (height < 42.375em) {
  .alarm p { font-size: 0.92rem; line-height: 1.14 }
}

@media (width < 22.5em), (width < 23.4em) and (height < 42.375em) {
  .alarm p { font-size: 0.82rem }
}

@media (width < 20em) {
  .helm { flex-direction: column; align-items: stretch; padding: 8px }
  button { flex-direction: row; gap: 6px; height: 2.75rem }
}
