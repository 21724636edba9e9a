<svg xmlns="http://www.w3.org/2000/svg" viewBox="0 0 32 32" fill="none" stroke-width="3">
  <rect width="32" height="32" rx="6" fill="#f7f4ee"/>
  <path d="M3 26l7-15 7 15M6 21h8M15 10l7 15 7-15" stroke="#1d4f91"/>
  <path d="M9 7l4-4" stroke="#cf2a45"/>
</svg>
