<svg xmlns="http://www.w3.org/2000/svg" viewBox="0 0 32 32"><rect width="32" height="32" rx="7" fill="#ffc52e"/><path d="M6 7h9v6h7v5H6zM25 13h2q-1 7 3 12h-5z" fill="#1d1913"/><rect x="3" y="19" width="20" height="6" rx="3" fill="#1d1913"/></svg>
