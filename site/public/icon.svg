<svg xmlns="http://www.w3.org/2000/svg" viewBox="0 0 32 32">
  <rect width="32" height="32" rx="8" fill="#14302f"/>
  <path d="M16 7a9 9 0 1 1-9 9" fill="none" stroke="#ffc857" stroke-width="4" stroke-linecap="round"/>
</svg>
