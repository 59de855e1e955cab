.helm {
  display: flex;
  align-items: center;
  gap: 12px;
  min-height: 76px;
  padding: 4px 12px 4px 18px;
  border-radius: 14px;
  background: var(--paper);
  box-shadow: var(--lift);
}

p { flex: 1; margin: 0; font: 1.08rem/1.25 var(--font-heading) }
.notice, .alarm p { color: var(--alarm) }

button { flex: none; min-width: 9.2em; height: 52px; font-size: 1.02rem; font-weight: 700 }
button:not(.ready) { background: #eadcba; color: #5e4c38 }

@media (max-width: 520px), (max-width: 899px) and (max-height: 559px), (min-width: 900px) and (max-width: 1100px) {
  .helm { gap: 8px; min-height: 72px; padding: 4px 8px 4px 12px }
  p { font-size: 0.92rem; line-height: 1.14 }
  button { flex-direction: column; gap: 0; min-width: 6.6em; height: 56px; padding: 0 6px; font-size: 0.9rem }
}

/* A mishap's story is long, and a bar that grew much to hold it would reach the near bank. */
@media (max-width: 639px) and (max-height: 677px) {
  .alarm p { font-size: 0.92rem; line-height: 1.14 }
}

@media (max-width: 359px) {
  .alarm p { font-size: 0.82rem }
}
