<svg xmlns="http://www.w3.org/2000/svg" viewBox="-19 -23 40 40">
  <rect x="-19" y="-23" width="40" height="40" rx="8" fill="#0f3a55"/>
  <path d="M-1.5 -18Q-5 -5 -12 3H-1.5ZM-13 5H15Q11 11 7 11H-9Q-12 9 -13 5Z" fill="#fff"/>
  <path d="M1.5 -16Q14 -8 12 3H1.5Z" fill="#ffd166"/>
</svg>
