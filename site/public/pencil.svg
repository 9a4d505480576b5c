<svg xmlns="http://www.w3.org/2000/svg" viewBox="0 0 32 32">
  <g transform="rotate(-45 16 16)">
    <rect x="-2" y="11" width="8" height="10" rx="3" fill="#f4899a"/>
    <rect x="4" y="11" width="21" height="10" fill="#ffc533"/>
    <path d="M25 11l10 5l-10 5z" fill="#f3d9b1"/>
    <path d="M31 14l4 2l-4 2z" fill="#2b2a33"/>
  </g>
</svg>
