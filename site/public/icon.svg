<svg xmlns="http://www.w3.org/2000/svg" viewBox="0 0 32 32">
  <circle cx="16" cy="18" r="13" fill="#f7861b"/>
  <path d="M16 7C17 2 22 0 28 2C26 7 21 9 16 7Z" fill="#3f7d2c"/>
</svg>
