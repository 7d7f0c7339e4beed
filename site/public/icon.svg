<svg xmlns="http://www.w3.org/2000/svg" viewBox="0 0 32 32">
  <path d="M9 1 7.5 7M17 1l-1.5 6M25 1l-1.5 6" stroke="#5db4f5" stroke-width="2" stroke-linecap="round"/>
  <path d="M5 11h22l4 13a5 5 0 0 1-10 0 5 5 0 0 1-10 0 5 5 0 0 1-10 0z" fill="#f5a623"/>
  <path d="M12.5 11h7L21 24a5 5 0 0 1-10 0z" fill="#fff3d6"/>
</svg>
