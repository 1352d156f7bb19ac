<svg xmlns="http://www.w3.org/2000/svg" viewBox="0 0 32 32">
  <circle cx="13" cy="13" r="12" fill="#f0503c"/>
  <path d="M8 30 31 30 24 9Z" fill="#ffcb2e"/>
</svg>
