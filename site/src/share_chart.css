.share-chart { display: grid; grid-template-columns: fit-content(30%) 1fr auto; column-gap: 1rem; margin: 0 }
figcaption { grid-column: 2; margin: 0; color: var(--muted-foreground); font-size: 0.8125rem }
figcaption span { display: block; min-width: max-content; text-align: end }

.result { display: grid; grid-column: 1 / -1; grid-template-columns: subgrid; align-items: center; --bar: #54984f; --height: 1.25rem }
.below { --bar: #d9652b }
.minor { --height: 0.5rem; color: var(--muted-foreground) }
.name { font-weight: 600; overflow-wrap: anywhere }
.minor .name { padding-inline-start: 0.75rem; font-weight: 400 }
.figure { white-space: nowrap; font-variant-numeric: tabular-nums }
.figure small { margin-inline-start: 0.25rem; color: var(--muted-foreground) }
.minor b { font-weight: 400 }

.track { position: relative; display: flex; align-items: center; align-self: stretch; padding-block: 0.625rem; background: linear-gradient(var(--secondary), var(--secondary)) center / 100% var(--height) no-repeat }
.bar { height: var(--height); border-radius: 2px; background: var(--bar); print-color-adjust: exact }
.line { position: absolute; inset-block: 0; border-inline-end: 2px solid var(--foreground) }

/* On a phone, each bar goes under its name. */
@media (max-width: 40rem) {
  .share-chart { grid-template-columns: 1fr auto }
  figcaption, .track { grid-column: 1 / -1 }
  .track { order: 1; margin-bottom: 0.5rem; padding-block: 0.25rem }
  .minor .name { padding: 0 }
}
