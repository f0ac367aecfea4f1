.guide { max-width: 62rem; margin: 0 0 1rem; color: var(--muted-foreground); font-size: 0.875rem; line-height: 1.7 }
.guide code { color: var(--foreground); white-space: nowrap }
.editors { display: grid; grid-template-columns: repeat(auto-fit, minmax(min(24rem, 100%), 1fr)); gap: 1rem; align-items: start }
.editor { grid-template-columns: minmax(0, 1fr); border-top: 3px solid var(--side); --code-min-height: 16rem; --code-max-height: 24rem }
header { display: flex; align-items: center; gap: 0.25rem }
.editor h2 { flex: 1; color: var(--side-ink) }
.findings { display: grid; gap: 0.2rem; margin: 0; padding: 0; font-size: 0.8125rem; list-style: none }
