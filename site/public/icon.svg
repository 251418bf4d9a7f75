<svg xmlns="http://www.w3.org/2000/svg" viewBox="0 0 32 32">
  <rect width="32" height="32" rx="7" fill="#1c7385"/>
  <path d="M15 4Q7 9 6 20h9z" fill="#ffc93c"/>
  <path d="M17 6q8 5 9 14h-9z" fill="#7ff0d4"/>
  <path d="M4 22h24l-4 6H8z" fill="#fff8e9"/>
</svg>
