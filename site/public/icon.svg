<svg xmlns="http://www.w3.org/2000/svg" viewBox="0 0 32 32">
  <rect width="32" height="32" rx="7" fill="#171533"/>
  <path d="M8 9h8v14h8" fill="none" stroke="#5fd4ff" stroke-width="3" stroke-linejoin="round"/>
  <circle cx="8" cy="9" r="4" fill="#ffc94d"/>
  <circle cx="24" cy="23" r="4" fill="#5be6a8"/>
</svg>
