<svg xmlns="http://www.w3.org/2000/svg" viewBox="-50 -46 100 100">
  <path d="M-24-34H24L44-10 0 42-44-10Z" fill="#e0284f" stroke="#4d0a1e" stroke-width="5" stroke-linejoin="round"/>
  <path d="M-24-34L-17-10H-44ZM0-34L17-10H-17Z" fill="#ff8fa3"/>
  <path d="M17-10H44L0 42Z" fill="#a5123a"/>
</svg>
