<svg xmlns="http://www.w3.org/2000/svg" viewBox="0 0 32 32">
  <rect width="32" height="32" rx="7" fill="#191a45"/>
  <rect x="6" y="13" width="8" height="12" rx="1" fill="#ffcf6e"/>
  <rect x="18" y="13" width="8" height="12" rx="1" fill="#454784"/>
  <circle cx="21" cy="7" r="3" fill="#d9fbff"/>
</svg>
