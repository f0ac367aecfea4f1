.top-bar {
  position: sticky;
  top: 0;
  z-index: 5;
  display: flex;
  align-items: center;
  gap: 0.25rem;
  padding: 0.5rem var(--gutter);
  border-bottom: 1px solid var(--border);
  background: var(--paper);
}
.wordmark { margin: 0 auto 0 0; font: 600 1.05rem/1.1 var(--font-heading) }
.wordmark em { font-weight: 400; white-space: nowrap }
.file-actions { display: grid }
.file-actions :global(button) { justify-content: start }

@media (width < 30rem) {
  .top-bar { gap: 0 }
  .wordmark { font-size: 0.8rem; overflow-wrap: normal }
}
