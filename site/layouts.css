/* Which windows get which layout. Every rule that depends on the window's size is here.

   A view's own sheet has its rules for three columns, with the picture in the middle, and these
   change them for smaller windows. Each selector has `main` in it, so that it outranks the view's.

   The limits are in ems, so larger type gets the layout that fits it. The comments give them in
   pixels, for the usual 16 px. sight.tests and test/large_type.py read the limits from this file,
   and try the windows at each. */

/* One column: under 900 wide. The side panels and the gaps take 520, and would leave the picture
   less than 380. The log is below the fold. */
@media (width < 56.25em) {
  body main {
    grid-template:
      "header header" auto
      "picker score" auto
      "posted posted" auto
      "river river" clamp(25rem, 100svh - max(17.375rem, 278px), 124vw)
      "footer footer" auto
      "tools tools" auto
      "log log" auto
      / minmax(0, 1fr) auto;
    align-content: start;
    gap: 6px;
    height: auto;
    min-height: 100dvh;
    padding: 0 max(8px, 50vw - 20rem) 16px;
  }

  /* The top of the picture is only sky, so it can slide under the posters. A trouble on the far
     bank would reach them, so it's smaller. */
  main > .river { margin: -16px -8px -4px }
  main .entrance { scale: 0.9 }
  main > header, main > .posted { width: auto; justify-self: stretch }

  /* A mishap darkens the sky, so the title and the mute button have paper behind them. */
  main > header { margin: 3px 0 -3px; padding: 0.3125rem 0 0.1875rem; border-radius: 10px; background: var(--paper) }
  main h1 { width: fit-content; margin: auto; padding: 0; background: none; box-shadow: none; font-size: 1.25rem }
  main > header button { right: 0; bottom: -0.1875rem }

  /* The main button takes the focus often, and the page would jump if it were out of sight. */
  main > footer { position: sticky; bottom: 6px }

  main > aside { display: contents }
  main .picker { position: relative; grid-area: picker; padding-block: 3px; background: var(--paper) }

  main .score, main .logbook { position: relative; border-radius: 10px; background: var(--paper) }
  main .score { grid-area: score; align-items: center; gap: 18px; padding: 0 16px }
  main .score dd { font-size: 1.35rem }
  main .score dt { line-height: 1.1 }
  main .logbook { grid-area: log; padding: 10px 14px }

  main .posted section { display: flex; align-items: center; gap: 8px; padding: 6px 8px }
  main .posted h2 { flex: none; width: 3.4em; margin: 0; font-size: 0.8rem; line-height: 1.05 }
  main .posted ul { flex: 1; flex-wrap: nowrap }
  main .poster { flex: 0 1 4.75rem }
  main .crowded { container-type: inline-size }
  main .crowded .poster b { font-size: min(0.92rem, 5cqw) }

  main .tools { position: relative; grid-area: tools; grid-template-columns: repeat(6, minmax(0, 1fr)); gap: 4px }
  main .tool { flex-direction: column; gap: 2px; height: 3.125rem; padding: 0; font-size: 0.72rem }
  main #copy-link { flex-direction: row; gap: 6px; height: 2.5rem }

  /* At the foot of a phone's screen a notice would cover the main button, and at its top a dialog's Close. */
  main .toasts:not(dialog *) { --toasts-inset: 8px 8px auto auto; max-width: calc(100vw - 16px) }

  /* A short column: under 640 high as well, where the whole game would no longer be in sight, even
     in smaller type. The picture gets what the rest leave of the first screen. */
  @media (height < max(40em, 640px)) {
    body main { grid-template-rows: auto auto auto minmax(0, 1fr) auto auto auto }
    main::before { content: ""; grid-area: header / 1 / footer; height: max(100svh - 6px, 27.5rem) }
    main > .river { margin-top: -12px }
  }

  /* A phone on its side: under 560 high, but at least 560 wide, which is room for the column and the
     picture side by side. The picture has the whole height. */
  @media (width >= 35em) and (height < 35em) {
    body main {
      grid-template:
        "river header header" auto
        "river picker score" auto
        "river posted posted" auto
        "river footer footer" auto
        "river tools tools" auto
        "river log log" 1fr
        / minmax(0, 1fr) clamp(10.875rem, 30vw, 16.875rem) 7.9rem;
      padding: 0 8px;
    }

    main::before { content: none }
    main > .river { position: sticky; top: 0; height: 100svh; margin: 0 }
  }

  /* Scrolling: less room than the smallest phones have, which are 560x340 and 320x480. Larger type
     can leave that little. Nothing is then held over the picture. */
  @media (height < 21.25em), (width < 35em) and (height < 30em), (width < 20em) {
    main > footer { position: relative; bottom: 0 }
  }

  /* If it's upright, the picture gets a screen to itself. */
  @media (width < 35em) and (height < 30em), (width < 20em) {
    body main { grid-template-rows: auto auto auto min(100svh, 124vw) auto auto auto }
    main::before { content: none }
  }
}

/* Three short columns: under 480 high. A row for Copy link would take the last of the log's room. */
@media (width >= 56.25em) and (height < 30em) {
  main .tools:has(#copy-link) { grid-template-columns: repeat(4, minmax(0, 1fr)); gap: 4px }
  main .tools:has(#copy-link) .tool { flex-direction: column; gap: 2px; height: 3.125rem; padding: 0; font-size: 0.72rem }
  main #copy-link { grid-column: span 2 }
}

/* Small posters: in one column, where they share a row, and in three short columns, where three rows
   of large ones wouldn't fit. */
@media (width < 56.25em), (height < 30em) {
  main .poster { padding: 3px 0 0 }
  main .poster .portrait { width: 1.875rem }
  main .posted ul { gap: 5px }
  main .poster b { font-size: 0.92rem; letter-spacing: 0.02em }
  main .spotted { text-decoration-thickness: 2px; text-underline-offset: 1px }
  main .posted p { display: none }
}

/* A small helm: wherever its bar is too narrow for a remark beside a wide button. That's in one
   column up to 520 wide, on a phone on its side, and between the side panels up to 1100 wide. */
@media (width <= 32.5em), (width < 56.25em) and (height < 35em), (width >= 56.25em) and (width <= 68.75em) {
  main .helm { gap: 8px; min-height: 4.5rem; padding: 4px 8px 4px 12px }
  main .helm p { font-size: 0.92rem; line-height: 1.14 }
  main .helm button { flex-direction: column; gap: 0; min-width: 6.6em; height: 3.5rem; padding: 0 6px; font-size: 0.9rem }
}

/* A small story: a mishap's is long, and a bar that grew much to hold it would reach the near bank.
   The column is narrower than its widest under 640, and has no height to spare under 678, which is
   the picture's least 400 and the 278 of the rest. */
@media (width < 40em) and (height < 42.375em) {
  main .helm.alarm p { font-size: 0.92rem; line-height: 1.14 }
}

/* It's smaller still on a narrow phone, under 360 wide, and on a short one that's narrower than the
   common 375. */
@media (width < 22.5em), (width < 23.4em) and (height < 42.375em) {
  main .helm.alarm p { font-size: 0.82rem }
}

/* On that narrow phone, so is an own river's name. */
@media (width < 22.5em) {
  main .capitals { font-size: 0.78rem }
}

/* Stacked: narrower than the smallest phone's 320, as only larger type makes it. What stood side by
   side now wraps, or has a row to itself. */
@media (width < 20em) {
  body main {
    grid-template-areas: "header header" "picker picker" "posted posted" "river river" "footer footer" "tools tools" "score score" "log log";
  }

  main > header { display: flex; align-items: center; padding: 3px 0 3px 8px }
  main h1 { flex: 1 }
  main > header button { position: static; flex: none }

  main .posted section { display: block }
  main .posted h2 { width: auto; margin-bottom: 6px }
  main .posted ul { flex-wrap: wrap }
  main .poster, main .poster:only-child { flex: none; width: auto; min-width: 2.75rem; padding-inline: 4px }
  main .crowded .poster b { font-size: 0.92rem }

  main .helm { flex-direction: column; align-items: stretch; padding: 8px }
  main .helm button { flex-direction: row; gap: 6px; height: 2.75rem }
  main .tools { grid-template-columns: repeat(3, minmax(0, 1fr)) }
  main .rivers { grid-template-columns: minmax(0, 1fr) }
}
