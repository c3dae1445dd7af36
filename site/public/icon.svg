<svg xmlns="http://www.w3.org/2000/svg" viewBox="0 0 32 32" fill="none" stroke-width="3">
  <rect width="32" height="32" rx="7" fill="#142a31"/>
  <ellipse cx="14" cy="20" rx="9" ry="4" stroke="#5cc2ff"/>
  <ellipse cx="17" cy="13" rx="11" ry="4.5" stroke="#ffc845"/>
</svg>
