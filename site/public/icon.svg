<svg xmlns="http://www.w3.org/2000/svg" viewBox="0 0 32 32">
  <rect width="32" height="32" rx="7" fill="#17332a"/>
  <path d="M12 8h16v14H4v-6l3-5h5z" fill="#f0b429"/>
  <g fill="#f4f1e6" stroke="#17332a" stroke-width="1.5"><circle cx="9" cy="23" r="3.5"/><circle cx="22" cy="23" r="3.5"/></g>
</svg>
