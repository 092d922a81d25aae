<svg xmlns="http://www.w3.org/2000/svg" viewBox="0 0 48 48" fill="none" stroke-linecap="round" stroke-linejoin="round">
  <path d="M10 33 45 15M30 23l4 16" stroke="#a9713c" stroke-width="3.5"/>
  <path d="M5 12h31l-6 13-14 3z" fill="#d9532c" stroke="#d9532c" stroke-width="3"/>
  <circle cx="10" cy="34" r="5.5" fill="#f2c14e" stroke="#55615a" stroke-width="3.5"/>
</svg>
