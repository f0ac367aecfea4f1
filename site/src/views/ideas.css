.ideas { grid-template-columns: minmax(0, 1fr); overflow-wrap: normal; --background: var(--card) }
.ideas :global(td) { white-space: normal }
header { display: flex; flex-wrap: wrap; align-items: center; justify-content: space-between; gap: 0.5rem }
.file { font-family: var(--font-code); font-size: 0.9em }
