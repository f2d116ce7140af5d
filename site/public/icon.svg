<svg xmlns="http://www.w3.org/2000/svg" viewBox="0 0 32 32">
  <rect width="32" height="32" rx="6" fill="#17121d"/>
  <path d="M11 0h10l7 32H4Z" fill="#ffd98a"/>
  <path d="M12 10v19m0-8h8v8" fill="none" stroke="#17121d" stroke-width="3"/>
</svg>
