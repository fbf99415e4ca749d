<svg xmlns="http://www.w3.org/2000/svg" viewBox="0 0 32 32">
  <circle cx="11" cy="20" r="11" fill="#f2473f"/>
  <circle cx="23.7" cy="7.9" r="6.5" fill="#ffc93c"/>
  <circle cx="26.8" cy="18.8" r="4.8" fill="#3a9bff"/>
  <circle cx="13.8" cy="5.7" r="3.6" fill="#2fc99a"/>
  <circle cx="23.4" cy="25.4" r="2.5" fill="#ff7eb6"/>
</svg>
