<svg xmlns="http://www.w3.org/2000/svg" viewBox="-50 -50 100 100">
  <circle r="45" fill="#fffdf7" stroke="#3f6794" stroke-width="8"/>
  <path d="M0 26V0" stroke="#467a35" stroke-width="6" stroke-linecap="round"/>
  <path d="M0 8C-22 8-27-6-26-16-10-17 0-8 0 8ZM0 0C0-18 10-26 26-24 27-10 20 0 0 0Z" fill="#6fa644"/>
</svg>
