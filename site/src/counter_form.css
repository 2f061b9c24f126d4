.equal-prices { display: grid; grid-template-columns: repeat(auto-fit, minmax(min(16rem, 100%), 1fr)); gap: .75rem }
.equal-price {
  display: flex;
  align-items: start;
  justify-content: space-between;
  gap: .75rem;
  padding: .875rem 1rem;
  border-radius: var(--radius);
  background: var(--tint);
}
.equal-price .price { display: block; color: var(--primary-text) }
