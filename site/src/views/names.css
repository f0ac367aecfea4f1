.names { display: flex; flex-wrap: wrap; gap: 0.25rem 0.9rem; margin: 0; font-size: 0.8125rem }
.names:empty { display: none }
.names div { display: flex; flex-wrap: wrap; align-items: baseline; gap: 0.25rem }
dt { color: var(--muted-foreground); font-size: 0.75rem; font-weight: 400 }

.name {
  margin: 0;
  padding: 0 0.45rem;
  border: 1px solid var(--border);
  border-radius: 1rem;
  background: var(--card);
  color: var(--foreground);
}
.name.file { border-radius: 0.25rem; font-family: var(--font-code); font-size: 0.75rem }
.name.differs { border-color: var(--side); color: var(--side-ink); font-weight: 600 }
.name :global(svg) { display: inline; width: 0.75rem; height: 0.75rem; margin-right: 0.2rem; vertical-align: -0.1rem }
