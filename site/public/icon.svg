<svg xmlns="http://www.w3.org/2000/svg" viewBox="0 0 32 32">
  <path d="M16 1L1 16L16 31Z" fill="#e8553a"/>
  <path d="M16 1L31 16L16 31Z" fill="#2f4b9e"/>
</svg>
