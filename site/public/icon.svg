<svg xmlns="http://www.w3.org/2000/svg" viewBox="0 0 32 32">
  <rect width="32" height="32" rx="7" fill="#27605c"/>
  <g transform="rotate(12 16 16)">
    <path d="M14 3h4v6c0 2 4 3 4 6v10H10V15c0-3 4-4 4-6z" fill="#f2faf7"/>
    <path d="M10 17h12v8H10z" fill="#efb93c"/>
  </g>
  <path d="M5 29h24" stroke="#dde4ea" stroke-width="3" stroke-linecap="round" stroke-dasharray="0 5.5"/>
</svg>
