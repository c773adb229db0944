<svg xmlns="http://www.w3.org/2000/svg" viewBox="0 0 32 32">
  <rect width="32" height="32" rx="6" fill="#fad67f"/>
  <path d="M5 27L13 5M13 27L27 5" stroke="#2b2723" stroke-width="3.5" stroke-linecap="round"/>
</svg>
