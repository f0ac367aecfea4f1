<svg xmlns="http://www.w3.org/2000/svg" viewBox="0 0 32 32" fill="none" stroke-width="6" stroke-linecap="round"><path d="M4 6c10 0 6 10 14 10" stroke="#2a9d92"/><path d="M4 26c10 0 6-10 14-10" stroke="#e07a3c"/><path d="M18 16h10" stroke="#594a87"/></svg>
