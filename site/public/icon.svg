<svg xmlns="http://www.w3.org/2000/svg" viewBox="0 0 32 32"><rect width="32" height="32" rx="7" fill="#214b3c"/><path d="M5 7h10v7H5zM17 7h10v7H17zM5 18h10v7H5z" fill="#f1dcb5"/><path d="M17 18h10v7H17z" fill="#ffc933"/></svg>
