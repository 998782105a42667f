.verdict { display: flex; align-items: center; gap: 1rem; padding: 1rem 1.25rem; border-radius: var(--radius); background: var(--selected) }
.verdict :global(svg) { flex: none; width: 2.5rem; height: 2.5rem; color: var(--primary-text) }
h2 { margin: 0; color: var(--primary-text); font-size: 1rem }
.amount { margin: 0; font: 700 1.75rem / 1.2 var(--font-heading) }
.lots { margin: 0.25rem 0 0 }
