<svg xmlns="http://www.w3.org/2000/svg" viewBox="0 0 32 32">
  <path d="M11 10V5h10v5" fill="none" stroke="#5a3216" stroke-width="3"/>
  <rect x="1" y="9" width="30" height="20" rx="4" fill="#a5622f"/>
  <path d="M8 9v20M24 9v20" stroke="#e2b574" stroke-width="3"/>
</svg>
