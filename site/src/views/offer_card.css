.offer { display: grid; gap: 0.3rem; margin: 0; padding: 0.6rem 0.7rem; border-radius: 0.4rem; background: var(--paper); font-size: 0.8125rem; line-height: 1.35 }
.offer:is(:hover, :focus-within) { box-shadow: inset 0 0 0 1px var(--input) }
header { display: grid; grid-template-columns: minmax(0, 1fr) auto; gap: 0 0.5rem }
header :global(button) { grid-area: 1 / 2 / 3; align-self: start }
h3 { margin: 0; font: 600 0.875rem / 1.3 var(--font-sans); letter-spacing: normal }
p { margin: 0 }
.figures { font-size: 0.75rem }
.figures, ol { color: var(--muted-foreground) }
ol { display: grid; gap: 0.1rem; margin: 0; padding: 0; list-style: none }
ol li { display: flex; gap: 0.5rem; margin: 0 }
time { flex: none; font-variant-numeric: tabular-nums }
.fold { justify-self: start; height: auto; min-height: 1.5rem; font-size: 0.8125rem }
