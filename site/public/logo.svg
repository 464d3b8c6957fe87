<svg xmlns="http://www.w3.org/2000/svg" viewBox="0 0 32 32">
  <rect x="1" y="1" width="14" height="14" rx="4.5" fill="#2a6cb8"/>
  <rect x="17" y="1" width="14" height="14" rx="4.5" fill="#7a4fb0"/>
  <rect x="1" y="17" width="14" height="14" rx="4.5" fill="#1b7d5f"/>
  <rect x="17" y="17" width="14" height="14" rx="4.5" fill="#b45510"/>
</svg>
