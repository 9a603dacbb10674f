<svg xmlns="http://www.w3.org/2000/svg" viewBox="-16 -16 32 32">
  <circle r="16" fill="#1f47c2"/>
  <g fill="#dd2730" stroke="#fbf7ee" stroke-width="2.6">
    <circle cy="-9.6" r="3.3"/>
    <circle cy="9.6" r="3.3"/>
    <circle cx="8.3" cy="-4.8" r="3.3"/>
    <circle cx="8.3" cy="4.8" r="3.3"/>
    <circle cx="-8.3" cy="-4.8" r="3.3"/>
    <circle cx="-8.3" cy="4.8" r="3.3"/>
  </g>
  <circle r="4.4" fill="#ffc92e"/>
</svg>
