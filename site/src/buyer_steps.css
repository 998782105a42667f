.outcomes { display: grid; grid-template-columns: repeat(auto-fit, minmax(12rem, 1fr)); gap: 0.75rem; margin: 0; padding: 0; list-style: none }
.outcomes li { margin: 0; padding: 0.75rem 1rem; border-radius: var(--radius); background: var(--secondary); color: var(--muted-foreground) }
.outcomes strong { display: block; color: var(--foreground); font-size: 1.25rem }
