<svg xmlns="http://www.w3.org/2000/svg" viewBox="0 0 32 32">
  <rect width="32" height="32" rx="7" fill="#12302f"/>
  <g transform="rotate(45 16 16)">
    <rect x="1" y="12" width="30" height="8" rx="1" fill="#e9c46a"/>
    <rect x="0" y="11.5" width="10" height="9" rx="2" fill="#c23f28"/>
    <path d="M15 16h0m6 0h0m6 0h0" stroke="#12302f" stroke-width="4" stroke-linecap="round"/>
  </g>
</svg>
