<svg xmlns="http://www.w3.org/2000/svg" viewBox="0 0 64 64">
  <g fill="#fff" stroke="#33261c" stroke-width="2"><circle cx="22" cy="11" r="9"/><circle cx="42" cy="11" r="9"/></g>
  <path d="M24 9v1M44 9v1" stroke="#33261c" stroke-width="7" stroke-linecap="round"/>
  <rect x="5" y="15" width="54" height="48" rx="9" fill="#c9392c"/>
  <path d="m15 26 8 26 9-21 9 21 8-26" fill="none" stroke="#fff" stroke-width="6" stroke-linecap="round" stroke-linejoin="round"/>
</svg>
