ol { margin: 0; padding: 0; list-style: none }
li { position: relative; margin: 0; padding: 0 0 1rem 1.5rem }
p, small { margin: 0; overflow-wrap: anywhere }
q { display: block; color: var(--muted-foreground); font-style: italic; white-space: pre-line; overflow-wrap: anywhere }

/* A dot for each event, and a line down to the next. */
li::before { content: ""; position: absolute; inset: 0.4rem auto auto 0; width: 0.625rem; height: 0.625rem; border-radius: 50%; background: var(--input) }
li:last-child::before { background: var(--primary) }
li:not(:last-child)::after { content: ""; position: absolute; inset: 1.25rem auto -0.15rem 0.25rem; width: 2px; background: var(--border) }
