<svg xmlns="http://www.w3.org/2000/svg" viewBox="0 0 32 32">
  <path d="M6 30V16C6 8 13 8 16 1c3 7 10 7 10 15v14z" fill="#f0bd55"/>
  <path d="M11 30V17c0-4 3.5-4.5 5-8 1.5 3.5 5 4 5 8v13z" fill="#0f4549"/>
</svg>
