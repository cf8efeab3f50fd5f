<svg xmlns="http://www.w3.org/2000/svg" viewBox="0 0 32 32">
  <rect width="32" height="32" rx="8" fill="#1d2447"/>
  <circle cx="16" cy="8" r="4" fill="#ff8a85"/>
  <circle cx="24" cy="14" r="4" fill="#eba22b"/>
  <circle cx="21" cy="23" r="4" fill="#6fcb78"/>
  <circle cx="11" cy="23" r="4" fill="#16cfc6"/>
  <circle cx="8" cy="14" r="4" fill="#5bb7ff"/>
</svg>
