<svg xmlns="http://www.w3.org/2000/svg" viewBox="0 0 32 32"><rect width="32" height="32" rx="7" fill="#0b1020"/><path d="M16 6 29 26H3Z" fill="#ffb938"/><path d="m16 14 5 12H11Z" fill="#fff6d6"/></svg>
