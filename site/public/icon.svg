<svg xmlns="http://www.w3.org/2000/svg" viewBox="-50 -50 100 100">
  <circle r="50" fill="#fff6e0"/>
  <path d="M-15-36h30c9 23 7 43-15 43s-24-20-15-43zM0 7v27m-14 1h28" fill="#b3203f" stroke="#33202b" stroke-width="6" stroke-linecap="round"/>
</svg>
