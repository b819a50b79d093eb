<svg xmlns="http://www.w3.org/2000/svg" viewBox="0 0 32 32">
  <rect width="32" height="32" rx="7" fill="#16324a"/>
  <path d="M12 0v11M20 0v11" stroke="#dfe8ee" stroke-width="1.5"/>
  <rect x="4" y="10" width="24" height="3" rx="1" fill="#f6b82b"/>
  <rect x="4" y="14" width="24" height="13" rx="1" fill="#d4502c"/>
  <path d="M10 17v7M14 17v7M18 17v7M22 17v7" stroke="#fff" stroke-width="1.6" stroke-linecap="round"/>
</svg>
