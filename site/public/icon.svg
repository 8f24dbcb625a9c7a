<svg xmlns="http://www.w3.org/2000/svg" viewBox="0 0 32 32">
  <rect width="32" height="32" rx="6" fill="#1b2538"/>
  <g transform="rotate(-8 16 16)">
    <path d="M3 8l7 3v8l-7 3zM13 20h9l-1 4h-7z" fill="#b5432e"/>
    <ellipse cx="17" cy="15" rx="13" ry="6.5" fill="#f1e4c8"/>
  </g>
</svg>
