<svg xmlns="http://www.w3.org/2000/svg" viewBox="0 0 32 32">
  <rect width="32" height="32" rx="6" fill="#84b862"/>
  <circle cx="13" cy="15" r="10" fill="#35302e"/>
  <circle cx="15" cy="16" r="4" fill="#e8c659"/>
  <circle cx="25" cy="23" r="4.5" fill="#fff"/>
</svg>
