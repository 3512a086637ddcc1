<svg xmlns="http://www.w3.org/2000/svg" viewBox="0 0 32 32">
  <rect width="32" height="32" rx="7" fill="#ffc933"/>
  <g fill="#16181c">
    <rect x="-3.5" y="-8.5" width="7" height="7" rx="2" transform="translate(12 12) rotate(20)"/>
    <rect x="-3.5" width="7" height="17" rx="1" transform="translate(12 12) rotate(-28)"/>
  </g>
</svg>
