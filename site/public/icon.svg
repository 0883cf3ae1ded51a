<svg xmlns="http://www.w3.org/2000/svg" viewBox="0 0 32 32"><rect width="32" height="32" rx="7" fill="#8fb083"/><path d="M9 0h16a7 7 0 0 1 7 7v16z" fill="#d9380f"/><path d="M7 3l22 22" stroke="#33241d" stroke-width="5" stroke-linecap="round"/></svg>
