<svg xmlns="http://www.w3.org/2000/svg" viewBox="0 0 32 32">
  <rect width="32" height="32" rx="7" fill="#0b3047"/>
  <path d="M8 23 16 8l8 15" fill="none" stroke="#55e0c4" stroke-width="2.5"/>
  <path d="M8 23h16" stroke="#ff7676" stroke-width="2.5"/>
  <g fill="#f8f3e3"><circle cx="8" cy="23" r="3.5"/><circle cx="16" cy="8" r="3.5"/><circle cx="24" cy="23" r="3.5"/></g>
</svg>
