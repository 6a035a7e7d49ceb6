<svg xmlns="http://www.w3.org/2000/svg" viewBox="0 0 32 32">
  <rect width="32" height="32" rx="7" fill="#0a1626"/>
  <path d="M27 22A12 13 0 0 0 15 6a10 10 0 0 0-10 10 8 8 0 0 0 8 8 6 6 0 0 0 6-6 4 4 0 0 0-4-4 3 3 0 0 0-3 3" fill="none" stroke="#f3ead8" stroke-width="2.5" stroke-linecap="round"/>
</svg>
