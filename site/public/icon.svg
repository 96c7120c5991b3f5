<svg xmlns="http://www.w3.org/2000/svg" viewBox="0 0 32 32">
  <path d="M2 4Q16 10 30 4V25Q16 32 2 25Z" fill="#d23c20"/>
  <path d="M2 11Q16 17 30 11V18Q16 24 2 18Z" fill="#ecdcb4"/>
</svg>
