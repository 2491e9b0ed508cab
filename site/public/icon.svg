<svg xmlns="http://www.w3.org/2000/svg" viewBox="0 0 32 32">
  <rect width="32" height="32" rx="7" fill="#1e1226"/>
  <g fill="none" stroke-width="4" stroke-linecap="round">
    <path d="M5 6h6c5 0 5 5 10 5h6" stroke="#4fd1c5"/>
    <path d="M5 13.5h6c5 0 5 5 10 5h6" stroke="#f7bb45"/>
    <path d="M5 21h6c5 0 5 5 10 5h6" stroke="#ff8fab"/>
  </g>
</svg>
