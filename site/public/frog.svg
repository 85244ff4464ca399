<svg xmlns="http://www.w3.org/2000/svg" viewBox="0 0 32 32">
  <rect x="1" y="20" width="28" height="10" rx="5" fill="#f2742c"/>
  <rect x="3" y="10" width="28" height="10" rx="5" fill="#a4de4f"/>
  <g fill="#fff" stroke="#a4de4f" stroke-width="2"><circle cx="12" cy="8" r="4"/><circle cx="22" cy="8" r="4"/></g>
  <g fill="#10281f"><circle cx="12" cy="8" r="1.6"/><circle cx="22" cy="8" r="1.6"/></g>
</svg>
