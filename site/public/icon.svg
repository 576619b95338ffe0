<svg xmlns="http://www.w3.org/2000/svg" viewBox="0 0 32 32">
  <rect x="1" y="1" width="30" height="30" rx="4" fill="#38220f" stroke="#b89160" stroke-width="2"/>
  <g fill="#f6efdc">
    <ellipse cx="11" cy="11" rx="6" ry="2.3" transform="rotate(-40 11 11)"/>
    <ellipse cx="22" cy="14" rx="6" ry="2.3" transform="rotate(70 22 14)"/>
    <ellipse cx="13" cy="23" rx="6" ry="2.3" transform="rotate(15 13 23)"/>
  </g>
</svg>
