<svg xmlns="http://www.w3.org/2000/svg" viewBox="0 0 32 32">
  <rect width="32" height="32" rx="4" fill="#b93a26"/>
  <path d="M7 11h18M16 5v22M16 11q-3 8-10 12M16 11q3 8 10 12" fill="none" stroke="#faf4e4" stroke-width="2.4" stroke-linecap="round"/>
</svg>
