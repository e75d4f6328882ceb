<svg xmlns="http://www.w3.org/2000/svg" viewBox="0 0 32 32">
  <path d="M16 31 2 6a29 29 0 0 1 17-4 6 6 0 0 0 9 7z" fill="#f0c26e"/>
  <path d="M19 2a6 6 0 0 0 9 7" fill="none" stroke="#55301b" stroke-width="2"/>
  <path d="M16 31 8 16.5a17 17 0 0 1 16 0z" fill="#c2412d"/>
</svg>
