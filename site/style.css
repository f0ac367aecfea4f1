@import "stet/look";

@palette { color: #0f766e; gray: warm; buttons: ink }

:root {
  --font-heading: "Iowan Old Style", "Palatino Linotype", Palatino, Charter, Georgia, serif;
  --font-code: ui-monospace, "SF Mono", Menlo, Consolas, monospace;
  --radius: 0.6rem;
  --paper: light-dark(#f7f3ec, #161412);
}

html { scroll-padding-top: 4rem }
html, body { background: var(--paper) }
body { overflow-wrap: anywhere }
button { overflow-wrap: normal }

/* Each instructor has a color, and so do the sections that they share. */
.side-left { --side: light-dark(#2a9d92, #3fb8ac); --side-ink: light-dark(#0b6660, #7edbd0); --side-tint: light-dark(#e3f4f0, #14302d) }
.side-right { --side: light-dark(#e07a3c, #e88c52); --side-ink: light-dark(#a2440e, #f7b488); --side-tint: light-dark(#fdeddf, #382215) }
.side-shared { --side: light-dark(#8d7fb5, #9d90c7); --side-ink: light-dark(#594a87, #c6bce8); --side-tint: light-dark(#efebf8, #282339) }

.page { --gutter: max(1rem, 50vw - 42rem) }
.page > main { display: grid; grid-template-columns: minmax(0, 1fr); gap: 1rem; padding: 1.25rem var(--gutter) 5rem }
.intro { display: flex; flex-wrap: wrap; align-items: baseline; justify-content: space-between; gap: 0.25rem 2rem }
.intro p { margin: 0; color: var(--muted-foreground); font-size: 0.875rem }
h1 { margin: 0; font-size: clamp(1.4rem, 4vw, 2rem) }

/* The usual corner would cover the lesson so far. */
.toasts { --toasts-inset: auto auto 1rem 1rem }

.sheet { display: grid; gap: 0.7rem; padding: 1rem; border: 1px solid var(--border); border-radius: var(--radius); background: var(--card) }
.sheet h2 { margin: 0; font: 600 1.1rem var(--font-heading) }

.with-aside { display: grid; grid-template-columns: minmax(0, 1fr) 20rem; gap: 1.5rem; align-items: start }
.with-aside > aside { display: grid; gap: 0.9rem }

@media (width >= 64rem) {
  .follows { position: sticky; top: 4rem; max-height: calc(100dvh - 5rem); overflow-y: auto }
}

@media (width < 64rem) {
  .with-aside { grid-template-columns: minmax(0, 1fr) }
  .with-aside > aside { order: -1 }

  /* In one column the topic cuts come last, or they'd bury the running order. */
  .with-aside:has(#topic-cuts) { gap: 0.9rem }
  .with-aside > aside:has(#topic-cuts) { display: contents }
  .with-aside > aside > :not(#topic-cuts) { order: -1 }
}

@media print {
  html, body { background: none }
  .page > main { display: block; padding: 0 }
  .page:has(.handout) :is(.top-bar, .intro, .loom, [role="tablist"]) { display: none }
}
