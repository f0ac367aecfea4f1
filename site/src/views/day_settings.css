.summary { margin: 0; color: var(--muted-foreground); font-size: 0.8125rem }
.sheet > button { justify-self: start }
.fields { display: grid; grid-template-columns: 1fr 1fr; gap: 0.75rem }
