.sheet { outline: none }
p { margin: 0; font-size: 0.8125rem }
.hint, small { color: var(--muted-foreground) }
ul { display: grid; gap: 0.5rem; margin: 0; padding: 0; list-style: none }
li { display: flex; align-items: center; justify-content: space-between; gap: 0.5rem; margin: 0; font-size: 0.875rem; line-height: 1.3 }
li strong { display: block; font-weight: 600 }
li :global(button) { flex: none }
