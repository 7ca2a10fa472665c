<svg xmlns="http://www.w3.org/2000/svg" viewBox="0 0 64 64" stroke="#241c1a" stroke-width="2.4" stroke-linejoin="round" stroke-linecap="round">
  <path d="M32 8c12 0 18 9 18 21s-7 21-18 21-18-9-18-21S20 8 32 8z" fill="#fffaf0"/>
  <path d="M22 10C11 7 4 20 5 30c1 7 9 6 12-1 2-6 3-13 5-19zM42 10c11-3 18 10 17 20-1 7-9 6-12-1-2-6-3-13-5-19z" fill="#b9743c"/>
  <path d="M4 47l55-5c3 1 3 6 1 7L5 54c-3-1-4-6-1-7z" fill="#c98a4b"/>
  <path d="M32 31c9 0 13 7 11 12s-9 5-11 1c-2 4-9 4-11-1s2-12 11-12z" fill="#fffaf0"/>
  <path d="M28 35q4-2 8 0-1 4-4 4t-4-4zM32 39v5" fill="#241c1a"/>
  <path d="M25 23v2M39 23v2" stroke-width="4"/>
</svg>
