ul { display: grid; gap: 0.5rem; margin: 0; padding: 0; list-style: none }
li { margin: 0 }
a { display: flex; align-items: center; justify-content: space-between; gap: 1rem; padding: 0.75rem 1rem; border: 1px solid var(--border); border-radius: var(--radius); background: var(--card); color: inherit; text-decoration: none }
a:hover { border-color: var(--primary); background: var(--selected) }
a > span { display: grid; gap: 0.125rem; min-width: 0; overflow-wrap: anywhere }
a :global(small) { color: var(--muted-foreground) }
a :global(svg) { flex: none; color: var(--muted-foreground) }
