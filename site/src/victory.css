.victory {
  --star-size: 2.4rem;
  position: absolute;
  inset: auto 0 14px;
  display: grid;
  justify-items: center;
  gap: 4px;
  width: min(92%, 22.5rem);
  margin: auto;
  padding: 14px;
  border-radius: 14px;
  background: var(--paper);
  box-shadow: var(--lift);
  text-align: center;
  animation: raise 0.5s cubic-bezier(0.3, 1.4, 0.6, 1);
}

h2 { margin: 0; font: 700 1.8rem var(--font-heading) }
p { margin: 0 0 6px }

/* The card has to fit below the boat, in the bottom two fifths of the picture. So it goes by the
   picture's height and not the window's: it first gives up some margin, and then its large type. */
@container (height < 27.5rem) {
  .victory { bottom: 6px }
}

@container (height < 25.9375rem) {
  .victory { --star-size: 1.3rem; display: flex; flex-wrap: wrap; justify-content: center; align-items: center; gap: 2px 10px; padding: 6px }
  h2 { font-size: 1.2rem }
  p { width: 100%; margin: 0; font-size: 0.82rem }
}

@keyframes raise { from { translate: 0 30px; opacity: 0 } }
