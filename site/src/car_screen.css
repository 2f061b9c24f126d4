/* It looks like an airport's departure board. */
.departure {
  display: grid;
  grid-template-columns: repeat(4, auto);
  gap: 1rem;
  padding: 1rem 1.5rem;
  border-radius: var(--radius);
  background: var(--night);
  color: white;
}
.departure dt { color: #a9c3cf; font-size: .75rem; letter-spacing: .08em; text-transform: uppercase }
.departure dd { margin: 0; font-size: 1.25rem; font-weight: 650 }
.departure small { color: #f6c976; font-size: .875rem; font-weight: 500; white-space: nowrap }

.details { padding: 0; overflow: hidden }
.description { padding: 1rem; white-space: pre-line; overflow-wrap: anywhere }
.description:dir(rtl) { margin-left: auto }

@media (width < 52rem) {
  .departure { grid-template-columns: 1fr 1fr; gap: .75rem; padding: 1rem }
  .departure dd { font-size: 1.0625rem }
  .departure small { display: block }
}
