.take {
  display: flex;
  flex-direction: column;
  gap: 0.5rem;
  min-width: 0;
  padding: 0.8rem 0.9rem;
  border: 1px solid var(--border);
  border-top: 3px solid var(--side);
  border-radius: var(--radius);
  background: var(--card);
  transition: background-color 0.2s, border-color 0.2s;
}
.take.chosen { border-color: var(--side); background: var(--side-tint) }
.take.called-for { outline: 2px dashed var(--foreground); outline-offset: 1px }
.take.passed-over { border-top-color: var(--border); background: transparent }
.take.passed-over h3 { color: var(--muted-foreground) }

header { display: flex; align-items: baseline; gap: 0.5rem }
h3 { margin: 0; font-size: 1.05rem; line-height: 1.25 }
p { margin: 0; font-size: 0.8125rem }
.kind { display: inline-flex; gap: 0.2rem; align-items: center; align-self: center; color: var(--side-ink); font-size: 0.75rem; white-space: nowrap }
.minutes { margin-left: auto; font-weight: 600; font-variant-numeric: tabular-nums; white-space: nowrap }
.notes, .dependents { color: var(--muted-foreground) }
.take :is(.kind, .brings, .strands) :global(svg) { flex: none; width: 0.85rem; height: 0.85rem }

.brings { padding: 0.45rem 0.6rem; border-radius: 0.4rem; background: var(--paper); font-size: 0.8125rem }
.brings strong { display: flex; align-items: center; gap: 0.35rem; font-weight: 600 }
.brings ul { display: flex; flex-wrap: wrap; gap: 0 0.7rem; margin: 0.1rem 0 0; padding: 0; list-style: none }
.brings li { margin: 0 }
.brings li::before {
  content: "";
  display: inline-block;
  width: 0.5rem;
  height: 0.5rem;
  margin-right: 0.3rem;
  border-radius: 2px;
  background: var(--side);
}
.strands { display: flex; align-items: baseline; gap: 0.35rem; color: var(--warning) }

footer { display: flex; gap: 0.4rem; margin-top: auto; padding-top: 0.15rem }
.use { background: var(--side-tint); box-shadow: inset 0 0 0 1px var(--side); color: var(--side-ink); font-weight: 600 }
.use:hover { box-shadow: inset 0 0 0 2px var(--side) }
.use[aria-pressed="true"] { background: var(--side-ink); box-shadow: none; color: var(--card) }
