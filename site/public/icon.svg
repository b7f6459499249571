<svg xmlns="http://www.w3.org/2000/svg" viewBox="0 0 32 32">
  <rect width="32" height="32" rx="7" fill="#1d3436"/>
  <circle cx="16" cy="11" r="5" fill="#d5dde4"/>
  <path d="M8 14a8.5 8.5 0 0 0 13 4.5M4.5 16a12.5 12.5 0 0 0 23 0" fill="none" stroke="#e2b04a" stroke-width="2.5" stroke-linecap="round"/>
</svg>
