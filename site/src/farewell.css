.farewell {
  position: relative;
  display: grid;
  grid-template-columns: 1fr 1.3fr;
  gap: 1.5rem 3rem;
  max-width: 74rem;
  margin: -2.1% auto 0;
  padding: 0 1rem 2rem;
}

.legacy { display: grid; gap: 0.8rem; align-content: start; }
.legacy button { justify-self: start; }
h2 { color: var(--lamp); font-size: clamp(2rem, 4vw, 2.8rem); line-height: 1.05; }
.aside { font: italic 1.25rem/1.35 var(--font-heading); }

.speech {
  display: grid;
  gap: 0.7rem;
  padding: 1.4rem 1.7rem;
  border-radius: 4px;
  background: var(--parchment);
  box-shadow: inset 0 0 50px #c9a96944;
  color: #2e2318;
  font: 1.1rem/1.4 var(--font-heading);
}

h3 { font-size: 1.45rem; }

@media (max-width: 800px) {
  .farewell { grid-template-columns: 1fr; }
}

@media (min-width: 981px) and (max-height: 860px) {
  .farewell { grid-template-columns: 1fr 2fr; column-gap: 2rem; max-width: 84rem; padding-bottom: 0.5rem; }
  h2 { font-size: 2.2rem; }
  .speech { gap: 0.45rem; padding: 0.9rem 1.4rem; font-size: 1.05rem; line-height: 1.35; }
}
