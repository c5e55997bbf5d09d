<svg xmlns="http://www.w3.org/2000/svg" viewBox="0 0 32 32" fill="none">
  <rect width="32" height="32" rx="6" fill="#1f1815"/>
  <path d="M11 2v28M21 2v28" stroke="#d9cba8" stroke-width="3"/>
  <path d="M6 11h20" stroke="#f0c048" stroke-width="7" stroke-linecap="round"/>
  <path d="M6 21h20" stroke="#ba342a" stroke-width="7" stroke-linecap="round"/>
  <path d="M11 6v10M21 16v10" stroke="#d9cba8" stroke-width="3"/>
</svg>
