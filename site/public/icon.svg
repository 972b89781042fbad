<svg xmlns="http://www.w3.org/2000/svg" viewBox="0 0 32 32"><rect width="32" height="32" rx="7" fill="#14424a"/><path d="M3 7h12v11H3zM15 18l7-8.4 9 7.6-7 8.4z" fill="#e3f4fd"/><circle cx="15" cy="18" r="2.5" fill="#7a52f4"/></svg>
