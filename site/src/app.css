main {
  display: grid;
  grid-template:
    "header river  side" auto
    "posted river  side" minmax(0, 1fr)
    "posted footer side" auto
    / minmax(220px, 1fr) minmax(0, 640px) minmax(220px, 1fr);
  gap: 0 20px;
  height: 100dvh;
  padding: 0 20px 16px;
  overflow: clip;
}

/* The picture comes first, and spreads under everything else. */
main > * { position: relative }

.river { grid-area: river }
header { grid-area: header; padding: 16px 0 14px }
footer { grid-area: footer }
.posted { grid-area: posted; align-self: start }
header, .posted { justify-self: end; width: min(100%, 260px) }

aside {
  grid-area: side;
  align-self: start;
  display: flex;
  flex-direction: column;
  gap: 12px;
  width: min(100%, 260px);
  max-height: calc(100% - 16px);
  margin-top: 16px;
  padding: 14px;
  border-radius: 12px;
  background: var(--paper);
  box-shadow: var(--lift);
}

h1 {
  margin: 0;
  padding: 12px;
  border-radius: 12px;
  background: var(--paper);
  box-shadow: var(--lift);
  color: var(--ink);
  font-size: 1.7rem;
  line-height: 1.08;
  text-align: center;
}

h1 strong { color: var(--alarm) }
