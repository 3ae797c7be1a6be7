<svg xmlns="http://www.w3.org/2000/svg" viewBox="0 0 32 32">
  <circle cx="16" cy="16" r="14.5" fill="#fffdf6" stroke="#2c2138" stroke-width="3"/>
  <circle cx="12" cy="19" r="7.5" fill="#4aa3d8"/>
  <circle cx="12" cy="19" r="4" fill="#17101f"/>
</svg>
