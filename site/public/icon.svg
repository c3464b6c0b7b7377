<svg xmlns="http://www.w3.org/2000/svg" viewBox="0 0 32 32">
  <path d="M16 1l13 7.5v15L16 31 3 23.5v-15z" fill="#5b5d72"/>
  <path d="M16 7l8 4.5v9L16 25l-8-4.5v-9z" fill="#ff8a1e"/>
</svg>
