<svg xmlns="http://www.w3.org/2000/svg" viewBox="0 0 32 32">
  <rect width="32" height="32" rx="7" fill="#23694d"/>
  <g fill="none" stroke-width="2.8" stroke-linecap="round" stroke-linejoin="round">
    <circle cx="14" cy="21" r="5.5" stroke="#fff"/>
    <path d="M19.5 15.5v11" stroke="#fff"/>
    <path d="M10 11l4.5-4 4.5 4M22 8l3-3.5" stroke="#ffc58f"/>
  </g>
</svg>
