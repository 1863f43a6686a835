<svg xmlns="http://www.w3.org/2000/svg" viewBox="0 0 32 32"><path d="M5 26 2 8l8 7 6-11 6 11 8-7-3 18z" fill="#f6bd3b" stroke="#3a2a4d" stroke-width="2" stroke-linejoin="round"/></svg>
