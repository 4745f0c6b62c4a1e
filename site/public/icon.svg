<svg xmlns="http://www.w3.org/2000/svg" viewBox="0 0 32 32">
  <rect width="32" height="32" rx="7" fill="#14705a"/>
  <path d="M6 26v-6h7v-6h6v12z" fill="#a9dbc6"/>
  <path d="M19 26V6h7v20z" fill="#f8d888"/>
</svg>
