<svg xmlns="http://www.w3.org/2000/svg" viewBox="0 0 32 32">
  <rect width="32" height="32" rx="7" fill="#3f46c8"/>
  <path d="M9 9h14L9 23h14" fill="none" stroke="#fff" stroke-width="2"/>
  <path d="M9 9h0M23 9h0M9 23h0M23 23h0" stroke="#fff" stroke-width="7" stroke-linecap="round"/>
</svg>
