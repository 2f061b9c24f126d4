.drive-bar { display: flex; gap: 2px; min-width: 6rem; height: .625rem }
.drive-bar span { flex-basis: 0; border-radius: 1rem }
.own { background: var(--primary) }
.rented { background: repeating-linear-gradient(-45deg, #e39a2d 0 4px, #f3c36f 4px 8px) }

.legend { display: flex; flex-wrap: wrap; gap: 0 1rem; color: var(--muted-foreground); font-size: .8125rem }
.legend i { display: inline-block; width: 1rem; height: .5rem; margin-right: .375rem; border-radius: 1rem }

.breakdown { display: grid; grid-template-columns: 1fr; gap: .375rem; font-variant-numeric: tabular-nums }
.breakdown div { display: flex; justify-content: space-between; gap: 1rem }
.breakdown dt { color: var(--muted-foreground); font: inherit }
.breakdown dd { margin: 0; white-space: nowrap }
.breakdown .total { padding-top: .5rem; border-top: 1px solid var(--border); font-size: 1.0625rem; font-weight: 700 }
.breakdown .total dt { color: inherit }
