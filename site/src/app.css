/* This is the layout in three columns, and ../layouts.css has the others. Sizes that hold text are in
   rems, so they grow with the type. */
main {
  display: grid;
  grid-template:
    "header river  side" auto
    "posted river  side" minmax(0, 1fr)
    "posted footer side" auto
    / minmax(13.75rem, 1fr) minmax(0, max(40rem, 74vh)) minmax(13.75rem, 1fr);
  gap: 0 20px;
  height: 100dvh;
  min-height: 21.25rem;
  padding: 0 20px 16px;
  overflow: clip;
}

/* The picture comes first, and spreads under everything else. */
main > * { position: relative }

.river { grid-area: river; container-type: size }
header { grid-area: header; padding: 16px 0 14px }
footer { grid-area: footer }
.posted { grid-area: posted; align-self: start }
header, .posted { justify-self: end; width: min(100%, 16.25rem) }

aside {
  grid-area: side;
  align-self: start;
  display: flex;
  flex-direction: column;
  gap: 12px;
  width: min(100%, 16.25rem);
  max-height: calc(100% - 16px);
  margin-top: 16px;
  padding: 14px;
  border-radius: 12px;
  background: var(--paper);
  box-shadow: var(--lift);
}

h1 {
  margin: 0;
  padding: 12px;
  border-radius: 12px;
  background: var(--paper);
  box-shadow: var(--lift);
  color: var(--ink);
  font-size: 1.6rem;
  line-height: 1.08;
  text-align: center;
}

header button { position: absolute; right: 2px; bottom: 16px; width: 2rem; min-width: 0; height: 2rem; min-height: 0; background: none }
h1 span { display: inline-block; white-space: pre }
h1 strong { color: var(--alarm) }
