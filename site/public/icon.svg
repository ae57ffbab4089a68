<svg xmlns="http://www.w3.org/2000/svg" viewBox="0 0 32 32"><rect width="32" height="32" rx="6" fill="#0f2740"/><path d="M4 7h24M11 7v11M21 7v11" stroke="#f2a516" stroke-width="3"/><path d="M5 18h22l-4 9H9z" fill="#fff"/></svg>
