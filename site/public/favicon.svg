<svg xmlns="http://www.w3.org/2000/svg" viewBox="0 0 32 32">
  <rect width="32" height="32" rx="7" fill="#4650c8"/>
  <path d="M2 10h28v15a5 5 0 0 1-5 5H7a5 5 0 0 1-5-5z" fill="#fff"/>
  <text x="16" y="26" font-family="Georgia, serif" font-size="18" font-weight="700" text-anchor="middle">12</text>
</svg>
