<svg xmlns="http://www.w3.org/2000/svg" viewBox="0 0 32 32"><rect width="32" height="32" rx="7" fill="#b4def3"/><path d="M29 13L3 7l7 9z" fill="#ff7a45"/><path d="M29 13l-19 3l-5 9z" fill="#dc3a26"/></svg>
