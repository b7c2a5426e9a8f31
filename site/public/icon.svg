<svg xmlns="http://www.w3.org/2000/svg" viewBox="0 0 32 32">
  <path d="M16 26V16L7 8M16 16l9-8" fill="none" stroke="#8a958f" stroke-width="3"/>
  <circle cx="16" cy="27" r="4" fill="#0f766e"/>
  <circle cx="16" cy="16" r="4.5" fill="#56636b"/>
  <circle cx="6.5" cy="7.5" r="5.5" fill="#d63f38"/>
  <circle cx="25.5" cy="7.5" r="5.5" fill="#2f68d8"/>
</svg>
