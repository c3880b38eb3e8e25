<svg xmlns="http://www.w3.org/2000/svg" viewBox="0 0 32 32">
  <rect x="11" y="4" width="10" height="10" rx="3" fill="none" stroke="#5b3219" stroke-width="3"/>
  <rect x="1" y="9" width="30" height="21" rx="4" fill="#b06a35"/>
  <path d="M8 9v21M24 9v21" stroke="#35c2bd" stroke-width="3"/>
</svg>
