<svg xmlns="http://www.w3.org/2000/svg" viewBox="0 0 32 32" stroke="#1b1817" stroke-width="2" stroke-linejoin="round">
  <path d="M5 31V13a11 11 0 0 1 22 0v18z" fill="#1f6fe0"/>
  <path d="M5 31V20l10-3 3 14z" fill="#d8132d"/>
  <path d="M16 2a11 11 0 0 1 11 11v7l-12-3z" fill="#fdce26"/>
</svg>
