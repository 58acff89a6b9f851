<svg xmlns="http://www.w3.org/2000/svg" viewBox="0 0 32 32" fill="#d99c3f">
  <path d="M2 26c5-4 6-9 7-17 .3-3 3-4 5-4V2h4v3c2 0 4.7 1 5 4 1 8 2 13 7 17z"/>
  <circle cx="16" cy="27" r="3"/>
</svg>
