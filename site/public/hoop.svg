<svg xmlns="http://www.w3.org/2000/svg" viewBox="0 0 32 32">
  <rect x="12" y="0" width="8" height="5" rx="1" fill="#c09438"/>
  <circle cx="16" cy="17.5" r="13" fill="#e4d9c2" stroke="#b37f46" stroke-width="3"/>
  <path d="M11 12.5l10 10m0-10l-10 10" stroke="#d02c2c" stroke-width="3.5" stroke-linecap="round"/>
</svg>
