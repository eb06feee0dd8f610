<svg xmlns="http://www.w3.org/2000/svg" viewBox="0 0 40 40">
  <rect width="40" height="40" rx="8" fill="#3a2214"/>
  <path d="M3 10 C13 10 15 15 20 20 C15 25 13 30 3 30 Z" fill="#f4e9cf"/>
  <path d="M37 10 C27 10 25 15 20 20 C25 25 27 30 37 30 Z" fill="#a9c6d6"/>
  <circle cx="8" cy="16" r="2.5" fill="#3a2214"/>
  <circle cx="32" cy="24" r="2.5" fill="#3a2214"/>
</svg>
