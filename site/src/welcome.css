.welcome { display: grid; grid-template-columns: 6fr 5fr; min-height: 100dvh }
.entry { display: grid; align-content: center; padding: 2rem 1rem }

.pitch {
  display: grid;
  grid-template-columns: minmax(0, 34rem);
  place-content: center;
  gap: 1.25rem;
  padding: 2rem 1.25rem;
  background: linear-gradient(160deg, var(--night) 40%, #16505c);
  color: #dbe8ed;
  font-size: 1.0625rem;
}
.pitch h1 { margin: 0; color: white; font-size: clamp(2rem, 4vw, 3rem) }
.name { display: flex; align-items: center; gap: .5rem; color: #f6c976; font-weight: 600 }

.example { display: grid; gap: .75rem; font-size: .9375rem; --primary: #63cbd6 }
.offer { display: grid; gap: .5rem; padding: 1rem; border: 1px solid #fff2; border-radius: var(--radius) }
.offer p { display: flex; flex-wrap: wrap; justify-content: space-between; column-gap: 1rem }
.offer.best { border-color: #63cbd6; background: #fff1; color: white }

@media (width < 52rem) { .welcome { grid-template-columns: minmax(0, 1fr) } }
