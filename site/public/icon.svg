<svg xmlns="http://www.w3.org/2000/svg" viewBox="0 0 32 32">
  <rect width="32" height="32" rx="7" fill="#f0b067"/>
  <path d="M16 17l-5 8M17 17v8M18 17l6 8M24 14l1-6 4 1" fill="none" stroke="#3a2616" stroke-width="1.6" stroke-linecap="round"/>
  <g fill="#3a2616">
    <ellipse cx="8.5" cy="16" rx="5.5" ry="4"/>
    <ellipse cx="17" cy="16" rx="4" ry="2.3"/>
    <circle cx="24" cy="15" r="3.3"/>
  </g>
</svg>
