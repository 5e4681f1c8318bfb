<svg xmlns="http://www.w3.org/2000/svg" viewBox="0 0 32 32">
  <path d="M7 14h18c0 9-4 14-9 17-5-3-9-8-9-17" fill="#d9a352"/>
  <path d="M4 15c0-6 4-9 10-10l1-4h3v4c6 1 10 4 10 10z" fill="#6d4b30"/>
</svg>
