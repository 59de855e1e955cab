.picker { justify-content: space-between; width: 100%; height: auto; padding: 6px 12px; text-align: start }
.picker span { display: grid }
small { font-size: 0.78rem; font-weight: 400; color: var(--faded-ink) }
b { font: 700 1.15rem/1.2 var(--font-heading) }

/* An own river's name is in capitals, which can be so wide that it takes two lines. */
.capitals { align-content: center; min-height: 1.38rem; font-size: 0.88rem; line-height: 1; white-space: normal }

.rivers { display: grid; grid-template-columns: repeat(auto-fill, minmax(min(11.5rem, 44%), 1fr)); gap: 10px }

.river-card { display: grid; justify-items: center; gap: 6px; padding: 12px 6px; border: 1px solid var(--paper-edge); border-radius: 10px; background: var(--dark-paper); text-align: center }
.river-card:hover { background: #f6e9c8 }
.river-card[aria-current="true"] { border-color: var(--alarm); box-shadow: 0 0 0 1px var(--alarm) }
.river-card b { font-size: 1.05rem; overflow-wrap: anywhere }
.troubles { display: flex; align-items: center; justify-content: center; gap: 2px; width: 100%; height: 48px }
.troubles span { flex: 0 1 48px; min-width: 0 }
.total { display: flex; flex-wrap: wrap; align-items: center; justify-content: space-between; gap: 6px; margin: 0 0 10px }
.total p { margin: 0 }
h3 { margin: 18px 0 10px; font: 700 1.3rem var(--font-heading) }
.own { display: grid; grid-template-rows: 1fr; gap: 4px }
.own p { margin: 0 }
.own .river-card { scroll-margin-bottom: 90px }
.errands { display: flex; flex-wrap: wrap; gap: 4px }
.errands > * { flex: 1 }
