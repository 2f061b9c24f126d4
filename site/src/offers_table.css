.upset { max-width: none; padding: .75rem 1rem; border-radius: var(--radius); background: var(--tint) }
.rank { display: inline-grid; place-items: center; width: 1.75rem; height: 1.75rem; border-radius: 50%; background: var(--muted); font-weight: 600 }
.rank.best { background: var(--primary); color: var(--primary-foreground) }
.handover { display: grid; gap: .25rem; width: clamp(8rem, 18vw, 16rem); padding-block: .5rem }
.rental small, .gain { display: block; color: var(--muted-foreground) }
.kept { font-size: 1.125rem }
.offered, .rental, .kept { white-space: nowrap }
.row-link { font-weight: 600 }

/* On a phone each row is a card, where the bar gets a line to itself. */
@media (width < 40rem) { .handover { width: calc(100vw - 2.5rem); padding-top: 0 } }
