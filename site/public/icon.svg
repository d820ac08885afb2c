<svg xmlns="http://www.w3.org/2000/svg" viewBox="0 0 32 32">
  <rect width="32" height="32" rx="7" fill="#0b1a28"/>
  <path d="M3 25h4l2-8 2 8h2l3-19 3 19h2l2-8 2 8h4" fill="none" stroke="#ffc24d" stroke-width="2" stroke-linejoin="round"/>
</svg>
