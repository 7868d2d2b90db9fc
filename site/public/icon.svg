<svg xmlns="http://www.w3.org/2000/svg" viewBox="0 0 64 64">
  <rect width="64" height="64" rx="18" fill="#127091"/>
  <g transform="rotate(-35 32 32)" stroke="#fff" stroke-width="2" stroke-linejoin="round">
    <path d="M24 20Q46 20 58 32Q46 44 24 44V35H30V29H24Z" fill="#ff735f"/>
    <circle cx="16" cy="31" r="4.5" fill="#7ff0c0" stroke="none"/>
    <circle cx="7" cy="35" r="2.8" fill="#7ff0c0" stroke="none"/>
  </g>
</svg>
