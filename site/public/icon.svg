<svg xmlns="http://www.w3.org/2000/svg" viewBox="0 0 32 32">
  <rect width="32" height="32" rx="7" fill="#ffc933"/>
  <path d="M 7 7 l 9 8 l 9 -8 M 7 16 l 9 8 l 9 -8" fill="none" stroke="#16181c" stroke-width="4"/>
</svg>
