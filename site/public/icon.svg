<svg xmlns="http://www.w3.org/2000/svg" viewBox="0 0 32 32">
  <rect width="32" height="32" rx="7" fill="#8fa3c8"/>
  <path d="M16 22C0 12 10 2 16 10C22 2 32 12 16 22V28" fill="none" stroke="#101a44" stroke-width="3" stroke-linecap="round" stroke-linejoin="round"/>
</svg>
