.edit-section { margin-left: auto; color: var(--muted-foreground) }
.fields { display: grid; grid-template-columns: minmax(0, 1fr) 6rem; gap: 0.75rem }
.names-field { display: grid; gap: 0.35rem }
