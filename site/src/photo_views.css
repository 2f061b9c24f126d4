img { display: block; width: 100%; aspect-ratio: 5 / 3; border-radius: .375rem; object-fit: cover }
img.large { border-radius: 0; background: var(--night); object-fit: contain }

.thumbnails { display: grid; grid-template-columns: repeat(6, 1fr); gap: .5rem; padding: .75rem 1rem 0 }
.thumbnails button { height: auto; padding: 0 }
.thumbnails [aria-pressed=true] img { outline: 2px solid var(--primary); outline-offset: 1px }

.saved:not([hidden]) { display: grid; grid-template-columns: repeat(3, 1fr); gap: .5rem; margin: 0; padding: 0; list-style: none }
.saved li { position: relative; margin: 0 }
.saved button { position: absolute; inset: .25rem .25rem auto auto }
