.offers { display: grid; flex: none; gap: 0.5rem; outline: none; }
.terms b { color: var(--lamp); }

.choices {
  display: grid;
  grid-template-columns: repeat(auto-fit, minmax(11rem, 1fr));
  gap: 0.5rem;
}

.choices:empty { display: none; }

.offer {
  display: grid;
  grid-template-rows: auto 1fr auto;
  gap: 0.15rem;
  align-items: start;
  padding: 0.45rem 0.6rem;
  border: 1px solid var(--lamp);
  border-radius: 8px;
  line-height: 1.3;
  text-align: start;
}

.offer:hover { background: #ffd98a22; }
.offer strong { color: var(--lamp); font: bold 1rem var(--font-heading); }

@media (min-width: 981px) and (max-height: 860px) {
  .offers { gap: 0.3rem; }
  .offer { gap: 0; padding-block: 0.3rem; font-size: 0.8rem; }
}
