<svg xmlns="http://www.w3.org/2000/svg" viewBox="0 0 32 32">
  <rect width="32" height="32" rx="7" fill="#7fd3f7"/>
  <ellipse cx="16" cy="17" rx="10" ry="13" fill="#1b2740"/>
  <ellipse cx="16" cy="19" rx="7" ry="10.5" fill="#fff"/>
  <circle cx="13" cy="13" r="1.3" fill="#1b2740"/>
  <circle cx="19" cy="13" r="1.3" fill="#1b2740"/>
  <path d="M14 15h4l-2 3z" fill="#ff9d2e"/>
  <rect x="6" y="19" width="20" height="3" rx="1.5" fill="#f0485e"/>
</svg>
