.sheet { outline: none }
p { margin: 0; font-size: 0.8125rem }
.hint { color: var(--muted-foreground) }
ul { display: grid; gap: 0.5rem; margin: 0 -0.4rem; padding: 0; list-style: none }
#plans { background: var(--warning-soft) }
#plans :global(.offer) { background: var(--card) }
