<svg xmlns="http://www.w3.org/2000/svg" viewBox="0 0 32 32">
  <rect width="32" height="32" rx="7" fill="#17325c"/>
  <path d="M6 8v16M26 8v16M11 16.5l3.5 3.5 6.5-8" fill="none" stroke="#f0bd5e" stroke-width="3" stroke-linecap="round" stroke-linejoin="round"/>
</svg>
