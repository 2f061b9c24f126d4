.frame { position: relative; aspect-ratio: 3 / 2; background: var(--night) }
.frame > :global(*) { position: absolute; inset: 0 }

.thumbnails img, .saved img { display: block; width: 100%; aspect-ratio: 5 / 3; border-radius: .375rem; object-fit: cover }

.thumbnails { display: grid; grid-template-columns: repeat(6, 1fr); gap: .5rem; padding: .75rem 1rem }
.thumbnails button { height: auto; padding: 0 }
.thumbnails [aria-pressed=true] img { outline: 2px solid var(--primary); outline-offset: 1px }

.saved:not([hidden]) { display: grid; grid-template-columns: repeat(3, 1fr); gap: .5rem; margin: 0; padding: 0; list-style: none }
.saved li { position: relative; margin: 0 }
.saved button { position: absolute; inset: .25rem .25rem auto auto }
