.stars { display: inline-flex; gap: 0.1em; font-size: var(--star-size, 1.2rem); color: #b9a377 }
.stars span { display: flex }
.stars :global(svg) { width: 1em; height: 1em }
.earned { color: #b97a12 }
.earned :global(svg) { fill: #ffc53d }
