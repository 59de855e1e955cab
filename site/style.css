@import "stet/look";
@import "./layouts.css";

@palette { color: #b8432b; gray: warm }

:root {
  --font-heading: "Iowan Old Style", "Palatino Linotype", Palatino, Georgia, "Liberation Serif", serif;
  --radius: 10px;
  --ink: #33261c;
  --faded-ink: #6b5842;
  --paper: #fdf5e1;
  --dark-paper: #efdfb8;
  --paper-edge: #d9c49a;
  --wood: #7a4a2a;
  --alarm: #b8322a;
  --grass: #86b25a;
  --lift: 0 2px 0 rgb(51 38 28 / 0.14), 0 8px 20px rgb(51 38 28 / 0.16);
}

html, body { background: var(--grass); color: var(--ink) }

/* The button under the picture is pressed again and again, and a phone mustn't take that for a zoom. */
button { touch-action: manipulation }

button:where(:not(.primary, .danger, .ghost, .plain)) { background-color: #f0e2bf }
button:not(.primary, .ghost, .plain):hover:enabled { filter: brightness(0.96) }

dialog.confirm { background: var(--paper); color: var(--ink) }

@media (prefers-reduced-motion: reduce) {
  *, ::before, ::after {
    animation-duration: 1ms !important;
    animation-iteration-count: 1 !important;
    transition-duration: 1ms !important;
  }
}
