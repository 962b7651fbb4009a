<svg xmlns="http://www.w3.org/2000/svg" viewBox="-30 -32 60 60">
  <path d="M-12 0Q-8-16 4-25Q11-13 12 2" fill="none" stroke="#4d7a30" stroke-width="4" stroke-linecap="round" stroke-linejoin="round"/>
  <circle cx="-14" cy="8" r="13.5" fill="#c8142f"/>
  <circle cx="14" cy="10" r="13.5" fill="#c8142f"/>
  <circle cx="-18" cy="4" r="3.2" fill="#fff" opacity=".75"/>
  <circle cx="10" cy="6" r="3.2" fill="#fff" opacity=".75"/>
</svg>
