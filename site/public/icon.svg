<svg xmlns="http://www.w3.org/2000/svg" viewBox="0 0 36 36">
  <rect width="36" height="36" rx="7" fill="#22304a"/>
  <path d="M6 6h8v8H6zM22 6h8v8h-8zM14 14h8v8h-8zM6 22h16v8H6z" fill="#fffdf8"/>
  <path d="M22 14h8v8h-8z" fill="#f59a3c"/>
</svg>
