<svg xmlns="http://www.w3.org/2000/svg" viewBox="0 0 32 32">
  <rect x="0" y="9" width="6" height="14" rx="1.5" fill="#55c2ff"/>
  <rect x="8" y="4" width="16" height="24" rx="3" fill="#a08fff"/>
  <circle cx="16" cy="16" r="4" fill="#131416"/>
  <rect x="26" y="9" width="6" height="14" rx="1.5" fill="#ffa552"/>
</svg>
