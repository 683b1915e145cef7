<svg xmlns="http://www.w3.org/2000/svg" viewBox="0 0 32 32">
  <rect width="32" height="32" rx="6" fill="#2c6049"/>
  <path d="M3 25 12 8l6 10 4-5 7 12z" fill="#f7f3ea"/>
</svg>
