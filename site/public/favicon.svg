<svg xmlns="http://www.w3.org/2000/svg" viewBox="-18 -28 36 36">
  <rect x="-18" y="-28" width="36" height="36" rx="8" fill="#16293b"/>
  <path d="M-7 -10L-16 -14L-15 -8L-8 -5Q-2 0 6 -4Q11 -8 11 -13L15.5 -14.5L11 -16A5 5 0 0 0 1.5 -15.5Q-2 -14 -7 -10Z" fill="#ffe13d"/>
  <path d="M3 -12Q-3 -14 -11 -7Q-2 -4 2 -7Q4 -9 3 -12Z" fill="#b89b1c"/>
  <circle cx="7.5" cy="-15.2" r="1.2" fill="#16293b"/>
</svg>
