<svg xmlns="http://www.w3.org/2000/svg" viewBox="0 0 32 32">
  <rect width="32" height="32" rx="8" fill="#186a79"/>
  <path d="M4 27 16 15 28 27" fill="none" stroke="#c9f2ee" stroke-width="2.5" stroke-linecap="round"/>
  <ellipse cx="16" cy="6" rx="2" ry="3" fill="#f59a23"/>
  <ellipse cx="16" cy="18" rx="5.5" ry="7.5" fill="#ffd84d"/>
  <circle cx="16" cy="10.5" r="4" fill="#ffe680"/>
</svg>
