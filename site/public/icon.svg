<svg xmlns="http://www.w3.org/2000/svg" viewBox="0 0 32 32"><rect width="32" height="32" rx="7" fill="#ffd21f"/><path d="M18 4 7 18h7l-1 10 12-15h-8z" fill="#15171a"/></svg>
