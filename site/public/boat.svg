<svg xmlns="http://www.w3.org/2000/svg" viewBox="-40 -50 80 80">
  <rect x="-40" y="-50" width="80" height="80" rx="16" fill="#1f7099"/>
  <path d="M0-33 18-2H-18Z" fill="#e3ded2"/>
  <path d="M-33-12 0-2 33-12 18 12H-18Z" fill="#fff"/>
</svg>
