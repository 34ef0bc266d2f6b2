<svg xmlns="http://www.w3.org/2000/svg" viewBox="0 0 32 32">
  <rect width="32" height="32" rx="7" fill="#0e151f"/>
  <path d="M4 21V13l4-5h12v13zM21.500 21V12H26l3 5v4z" fill="#ffb224"/>
  <circle cx="10" cy="23" r="3" fill="#e4ecf5"/>
  <circle cx="24" cy="23" r="3" fill="#e4ecf5"/>
</svg>
