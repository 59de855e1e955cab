/* Sizes that hold text are in rems, and layouts are chosen by ems, so they grow with the type. */
main {
  display: grid;
  grid-template:
    "header river  side" auto
    "posted river  side" minmax(0, 1fr)
    "posted footer side" auto
    / minmax(13.75rem, 1fr) minmax(0, max(40rem, 74vh)) minmax(13.75rem, 1fr);
  gap: 0 20px;
  height: 100dvh;
  min-height: 21.25rem;
  padding: 0 20px 16px;
  overflow: clip;
}

/* The picture comes first, and spreads under everything else. */
main > * { position: relative }

.river { grid-area: river; container-type: size }
header { grid-area: header; padding: 16px 0 14px }
footer { grid-area: footer }
.posted { grid-area: posted; align-self: start }
header, .posted { justify-self: end; width: min(100%, 16.25rem) }

aside {
  grid-area: side;
  align-self: start;
  display: flex;
  flex-direction: column;
  gap: 12px;
  width: min(100%, 16.25rem);
  max-height: calc(100% - 16px);
  margin-top: 16px;
  padding: 14px;
  border-radius: 12px;
  background: var(--paper);
  box-shadow: var(--lift);
}

h1 {
  margin: 0;
  padding: 12px;
  border-radius: 12px;
  background: var(--paper);
  box-shadow: var(--lift);
  color: var(--ink);
  font-size: 1.6rem;
  line-height: 1.08;
  text-align: center;
}

header button { position: absolute; right: 2px; bottom: 16px; width: 2rem; min-width: 0; height: 2rem; min-height: 0; background: none }
h1 span { display: inline-block; white-space: pre }
h1 strong { color: var(--alarm) }

/* On a narrow screen everything is in one column, and the logbook is below the fold. */
@media (width < 56.25em) {
  main {
    grid-template:
      "header header" auto
      "picker score" auto
      "posted posted" auto
      "river river" clamp(25rem, 100svh - max(17.375rem, 278px), 124vw)
      "footer footer" auto
      "tools tools" auto
      "log log" auto
      / minmax(0, 1fr) auto;
    align-content: start;
    gap: 6px;
    height: auto;
    min-height: 100dvh;
    padding: 0 max(8px, 50vw - 20rem) 16px;
  }

  /* The top of the picture is only sky, so it can slide under the posters. */
  .river { margin: -16px -8px -4px }
  header, .posted { width: auto; justify-self: stretch }

  /* A mishap darkens the sky, so the title and the mute button have paper behind them. */
  header { margin: 3px 0 -3px; padding: 0.3125rem 0 0.1875rem; border-radius: 10px; background: var(--paper) }
  h1 { width: fit-content; margin: auto; padding: 0; background: none; box-shadow: none; font-size: 1.25rem }
  header button { right: 0; bottom: -0.1875rem }
  aside { display: contents }

  /* The main button takes the focus often, and the page would jump if it were out of sight. */
  footer { position: sticky; bottom: 6px }
}

/* Where that column is too tall, the picture gets what the rest leave of the first screen. */
@media (width < 56.25em) and (height < max(40em, 640px)) {
  main { grid-template-rows: auto auto auto minmax(0, 1fr) auto auto auto }
  main::before { content: ""; grid-area: header / 1 / footer; height: max(100svh - 6px, 27.5rem) }
  .river { margin-top: -12px }
}

/* On a phone that's on its side, the picture has the whole height, and the column is beside it. */
@media (width >= 35em) and (width < 56.25em) and (height < 35em) {
  main {
    grid-template:
      "river header header" auto
      "river picker score" auto
      "river posted posted" auto
      "river footer footer" auto
      "river tools tools" auto
      "river log log" 1fr
      / minmax(0, 1fr) clamp(10.875rem, 30vw, 16.875rem) 7.9rem;
    padding: 0 8px;
  }

  main::before { content: none }
  .river { position: sticky; top: 0; height: 100svh; margin: 0 }
}

/* Larger type can leave less room than the smallest phone has. Then the page scrolls, and nothing
   is held over the picture. */
@media (width < 56.25em) and (height < 21.25em), (width < 35em) and (height < 30em), (width < 20em) {
  footer { position: relative; bottom: 0 }
}

@media (width < 35em) and (height < 30em), (width < 20em) {
  main { grid-template-rows: auto auto auto min(100svh, 124vw) auto auto auto }
  main::before { content: none }
}

@media (width < 20em) {
  main {
    grid-template-areas: "header header" "picker picker" "posted posted" "river river" "footer footer" "tools tools" "score score" "log log";
  }

  header { display: flex; align-items: center; padding: 3px 0 3px 8px }
  h1 { flex: 1 }
  header button { position: static; flex: none }
}
