<svg xmlns="http://www.w3.org/2000/svg" viewBox="-16 -16 32 32" fill="none">
  <circle r="10" stroke="#3c4a66" stroke-width="11"/>
  <path d="M-9-10Q2-9 12-2" stroke="#ff6f5e" stroke-width="3" stroke-linecap="round"/>
</svg>
