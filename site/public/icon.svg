<svg xmlns="http://www.w3.org/2000/svg" viewBox="0 0 32 32"><rect width="32" height="32" rx="8" fill="#5440c8"/><path d="M9 23h9a3.5 3.5 0 0 0 0-7h-4a3.5 3.5 0 0 1 0-7h9" fill="none" stroke="#fff" stroke-width="2.5" stroke-linecap="round"/><circle cx="9" cy="23" r="3" fill="#fff"/><circle cx="23" cy="9" r="3" fill="#fff"/></svg>
