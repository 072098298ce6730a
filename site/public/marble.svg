<svg xmlns="http://www.w3.org/2000/svg" viewBox="-11 -11 22 22">
  <circle r="10" fill="#bfe8d2" stroke="#1f3d39"/>
  <path d="M-7 6C-7-3 2 0 7-6C7 3-2 1-7 6Z" fill="#1f9254"/>
  <circle cx="-3.5" cy="-4.5" r="1.6" fill="white"/>
</svg>
