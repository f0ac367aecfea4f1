header { display: flex; flex-wrap: wrap; align-items: center; gap: 0.25rem }
header h2 { flex: 1 1 10rem }

.line { display: grid; grid-template-columns: minmax(2.8rem, auto) minmax(0, 1fr) auto; gap: 0.6rem; align-items: baseline; width: 100% }
.line.editable { grid-template-columns: minmax(2.8rem, auto) minmax(0, 1fr) auto minmax(2.8rem, auto) }
.editable :global(button) { align-self: center; margin-block: -0.3rem }
.minutes { text-align: end }
.clock, .minutes { color: var(--muted-foreground); font-size: 0.875em; font-variant-numeric: tabular-nums; white-space: nowrap }
.late .clock, .late .minutes { color: var(--destructive); font-weight: 600 }
.what { padding-left: 0.6rem; border-left: 3px solid var(--side, transparent) }
.what strong { margin-right: 0.5rem; font-weight: 600 }
.what small { color: var(--side-ink); white-space: nowrap }
.marked { border-radius: 0.2rem; background: var(--mark); box-shadow: 0 0 0 0.25rem var(--mark); --mark: color-mix(in srgb, var(--destructive) 11%, var(--card)) }
.marked strong { text-decoration: line-through }
.unmet { margin: 0; color: var(--destructive); font-size: 0.8125rem }
.pause .what { color: var(--muted-foreground); font-style: italic }
.pause :global(svg) { display: inline; width: 0.9em; height: 0.9em; margin-right: 0.35rem }

.running-order { gap: 0 }
.running-order > :global(li) { display: grid; grid-template: auto auto / auto minmax(0, 1fr); row-gap: 0; padding-block: 0.65rem; border-color: transparent }

/* A pause has the upper row, so that the handle can be level with its section's first line. */
.running-order > :global(li) > :global(button) { grid-area: 2 / 1; align-self: start; margin-block: -0.35rem }
.slot { display: grid; grid-area: 1 / 2 / 3; grid-template-rows: subgrid }
.slot .editable { grid-row: 2 }
.slot .pause { margin: -0.6rem -0.4rem 0.7rem; padding: 0.3rem 0.4rem; width: auto; border-radius: 0.4rem; background: var(--paper) }

.totals { display: flex; flex-wrap: wrap; align-items: baseline; justify-content: space-between; gap: 0 1rem; margin: 0; padding-top: 0.6rem; border-top: 1px solid var(--border) }
.totals span { color: var(--muted-foreground); font-size: 0.875em }

.so-far { font-size: 0.8125rem }
.so-far .line { margin-block: 0.2rem; gap: 0.3rem }
@media (width < 64rem) { .so-far { display: none } }

@media (width < 44rem) {
  header h2 { flex-basis: 100% }
  .running-order > :global(li) { padding: 0.4rem 0 }
  .slot .pause { margin-top: 0 }
  .slot .line { gap: 0.25rem; font-size: 0.875rem }
  .what strong { display: block; margin: 0 }
}
