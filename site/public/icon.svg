<svg xmlns="http://www.w3.org/2000/svg" viewBox="0 0 32 32">
  <rect width="32" height="32" rx="7" fill="#1b1a4e"/>
  <path d="M5 14h7v-4h8V6h7" fill="none" stroke="#ffc15e" stroke-width="3"/>
  <path d="M5 18h7v4h8v4h7" fill="none" stroke="#5fdccb" stroke-width="3"/>
</svg>
