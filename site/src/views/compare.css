.sides, .pair { display: grid; grid-template-columns: minmax(0, 1fr) 5.5rem minmax(0, 1fr) }
.sides { margin-bottom: 0.5rem }
.side-heading { display: flex; flex-wrap: wrap; align-items: center; justify-content: space-between; gap: 0 0.5rem }
.side-heading.side-right { grid-column: 3 }
h2 { margin: 0; color: var(--side-ink); font: 600 1.3rem var(--font-heading) }

.pairs { display: grid; gap: 0.9rem; margin: 0; padding: 0; list-style: none; outline: none }
.pair { margin: 0; border-radius: var(--radius); outline-offset: 4px; scroll-margin: 1rem }
.pair.shared { grid-template-columns: minmax(0, 34rem); justify-content: center }

.between { display: flex; flex-direction: column; justify-content: center; gap: 0.3rem; padding: 0 0.55rem }
.between button { padding-inline: 0 }
.knot {
  display: grid;
  place-items: center;
  align-self: center;
  width: 2rem;
  height: 2rem;
  border-radius: 50%;
  background: var(--success-soft);
  color: var(--success);
}
.open .knot { background: var(--foreground); color: var(--card); font: italic 0.95rem var(--font-heading) }
.choice[aria-pressed="true"] { background: var(--foreground); color: var(--card) }

.absent {
  display: grid;
  place-content: center;
  justify-items: center;
  gap: 0.5rem;
  padding: 0.8rem;
  border: 1px dashed var(--border);
  border-radius: var(--radius);
  color: var(--muted-foreground);
}
.absent p { margin: 0; font-size: 0.875rem; text-align: center }

@media (width < 44rem) {
  .sides { grid-template-columns: 1fr }
  .side-heading.side-right { grid-column: auto }
  .pairs { gap: 1.5rem }
  .pair { grid-template-columns: minmax(0, 1fr); gap: 0.4rem; padding-top: 1.5rem; border-top: 1px solid var(--border); border-radius: 0 }
  .between { flex-direction: row; align-items: center }
  .between button { padding-inline: 0.7rem }
}
