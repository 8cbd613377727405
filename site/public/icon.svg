<svg xmlns="http://www.w3.org/2000/svg" viewBox="0 0 32 32">
  <path d="M7 2h18a6 6 0 0 1 6 6v10a6 6 0 0 1-6 6H15l-8 7v-7a6 6 0 0 1-6-6V8a6 6 0 0 1 6-6z" fill="#5b3fd9"/>
  <path d="M7 9.5h18M7 16.5h3" stroke="#fff" stroke-width="3" stroke-linecap="round"/>
  <rect x="14" y="13.5" width="12.5" height="6" rx="1" fill="#ffd23f"/>
</svg>
