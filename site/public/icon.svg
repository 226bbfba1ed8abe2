<svg xmlns="http://www.w3.org/2000/svg" viewBox="0 0 32 32">
  <rect width="32" height="32" rx="6" fill="#7a58a0"/>
  <path d="M6 32V14a10 10 0 0 1 20 0v18Z" fill="#ffdcb2"/>
  <path d="M10 32l2-12h8l2 12Z" fill="#d92b42"/>
  <circle cx="16" cy="15" r="4.5" fill="#35201f"/>
  <path d="M16 18v8" stroke="#35201f" stroke-width="2" stroke-linecap="round"/>
</svg>
