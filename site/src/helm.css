.helm {
  display: flex;
  align-items: center;
  gap: 12px;
  min-height: 4.75rem;
  padding: 4px 12px 4px 18px;
  border-radius: 14px;
  background: var(--paper);
  box-shadow: var(--lift);
}

p { flex: 1; margin: 0; font: 1.08rem/1.25 var(--font-heading) }
.notice, .alarm p { color: var(--alarm) }

button { flex: none; min-width: 9.2em; height: 3.25rem; font-size: 1.02rem; font-weight: 700 }
button:not(.ready) { background: #eadcba; color: #5e4c38 }
