.filters { display: grid; grid-template-columns: 1fr repeat(3, 12rem); gap: .5rem }

.board {
  display: grid;
  grid-template-columns: repeat(auto-fill, minmax(min(18rem, 100%), 1fr));
  gap: 1.25rem;
  padding: 0;
  list-style: none;
}

.car-card { position: relative; display: flex; flex-direction: column; margin: 0; padding: 0; overflow: hidden }
.car-card:hover { border-color: var(--primary) }
.about { display: flex; flex: 1; flex-direction: column; gap: .125rem; padding: 1rem; overflow-wrap: anywhere }
.about h2 { font-size: 1.125rem }
.about .price { margin-top: auto; padding-top: .5rem }

.flies {
  position: absolute;
  inset: .75rem auto auto .75rem;
  display: flex;
  align-items: center;
  gap: .375rem;
  padding: .25rem .625rem;
  border-radius: 1rem;
  background: var(--night);
  color: white;
  font-size: .8125rem;
  font-weight: 600;
}

@media (width < 52rem) {
  .filters { grid-template-columns: 1fr 1fr }
  .filters > * { min-width: 0 }
}
