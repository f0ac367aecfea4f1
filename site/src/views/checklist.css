.verdict {
  display: flex;
  flex: none;
  align-items: center;
  gap: 0.35rem;
  margin: 0;
  padding: 0.25rem 0.75rem;
  border-radius: 1rem;
  background: var(--warning-soft);
  color: var(--warning);
  font-size: 0.875rem;
  font-weight: 600;
  transition: background-color 0.3s, color 0.3s;
}
.verdict.ready { background: var(--success); color: var(--card) }

.checks { margin: 0; list-style: none; outline: none }
.check { display: grid; grid-template-columns: 1.1rem minmax(0, 1fr); gap: 0.5rem; margin: 0; font-size: 0.8125rem }
.check > :global(svg) { margin-top: 0.15rem; color: var(--warning) }
.check.met > :global(svg) { color: var(--success) }
.check strong { display: block; font-size: 0.9rem; font-weight: 600 }
.check p { margin: 0; color: var(--muted-foreground) }
.check b { color: var(--foreground) }
.check button { height: auto; min-height: 0; font-size: inherit; text-align: start; white-space: normal }

.snag { margin-top: 0.35rem; padding-left: 0.5rem; border-left: 2px solid var(--destructive) }
.snag.pending { border-color: var(--input) }
