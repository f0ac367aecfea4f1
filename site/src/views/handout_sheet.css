.actions { display: flex; flex-wrap: wrap; justify-content: center; gap: 0.5rem; margin-bottom: 1rem }
.handout {
  max-width: 50rem;
  margin-inline: auto;
  padding: clamp(1rem, 5vw, 3rem);
  background: var(--card);
  box-shadow: 0 1px 2px #0002, 0 8px 30px #0001;
}
header { display: flex; align-items: start; justify-content: space-between; gap: 1rem; padding-bottom: 1rem; border-bottom: 2px solid var(--foreground) }
h2 { margin: 0; font: 600 1.7rem/1.15 var(--font-heading) }
p { margin: 0; color: var(--muted-foreground); font-size: 0.875rem }
.stamp {
  flex: none;
  margin: 0.3rem;
  padding: 0.15rem 0.7rem;
  border: 4px double;
  border-radius: 0.3rem;
  color: var(--warning);
  font-weight: 700;
  letter-spacing: 0.12em;
  text-transform: uppercase;
  rotate: -5deg;
}
.stamp.ready { color: var(--success) }

ol { margin: 0; padding: 0; list-style: none }
ol > li { display: grid; grid-template-columns: minmax(3rem, auto) minmax(0, 1fr) auto; gap: 0.75rem; align-items: baseline; margin: 0; padding-block: 0.55rem; break-inside: avoid }
ol > li + li { border-top: 1px solid var(--border) }
li > div { display: grid; gap: 0.2rem }
.clock { font-weight: 600 }
.clock, .minutes { font-variant-numeric: tabular-nums; white-space: nowrap }
.pause { color: var(--muted-foreground); font-style: italic }
h3 { display: flex; flex-wrap: wrap; align-items: baseline; gap: 0 0.5rem; margin: 0; font-size: 1rem }
h3 small { color: var(--side-ink); font-size: 0.75rem; font-weight: 400 }
h3 .spare { color: var(--muted-foreground) }
h3 :global(svg) { display: inline; width: 0.9em; height: 0.9em; margin-right: 0.25em }
.unmet { color: var(--destructive) }
.if-late { display: grid; gap: 0.25rem; margin-top: 1.25rem; padding: 0.8rem 1rem; border: 1px dashed var(--input); border-radius: 0.4rem; break-inside: avoid }
.if-late ul { margin: 0; padding-inline-start: 1.1rem; list-style: disc; font-size: 0.875rem }
.if-late li { margin: 0; padding-block: 0.15rem; break-inside: avoid }

@media print {
  .actions { display: none }
  .handout { max-width: none; padding: 0; box-shadow: none }
  ol > li { padding-block: 0.3rem }
}
