.activity { display: grid; gap: 1rem; padding: 0; list-style: none }
.activity li { display: grid; grid-template-columns: 10rem minmax(0, 1fr) auto; align-items: center; gap: .5rem 1.25rem; margin: 0; padding: 1rem; overflow-wrap: anywhere }
.activity li:hover { border-color: var(--primary) }
.activity :global(.car-picture) { border-radius: var(--radius) }
.activity .muted { margin-bottom: .25rem }
.figure { text-align: end }
.figure small { display: block; color: var(--muted-foreground) }

@media (width < 40rem) {
  .activity li { grid-template-columns: 6.5rem minmax(0, 1fr); align-items: start; column-gap: .875rem }
  .figure { grid-column: 2; text-align: start }
}
