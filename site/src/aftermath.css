.reactions { display: grid; gap: 0.4rem; align-content: center; }
.reactions h2 { color: var(--lamp); font-size: 1.6rem; }
.accusation { font: 1.1rem/1.3 var(--font-heading); }
.accusation b { color: var(--ember); }
.accusation small { font-family: var(--font-sans); white-space: nowrap; }

.gazette { display: grid; gap: 0.6rem; font: 1.12rem/1.4 var(--font-heading); }

.masthead {
  padding-bottom: 0.4rem;
  border-bottom: 4px double;
  font-size: 1.9rem;
  font-variant: small-caps;
  font-weight: bold;
  text-align: center;
}

.gazette h2 { display: grid; gap: 0.5rem; margin-top: 0.5rem; text-align: center; }
.gazette h2 :global(.label) { line-height: 1.5; }
.standfirst { font-style: italic; text-align: center; }
h3 { margin-top: 0.5rem; padding-top: 0.8rem; border-top: 1px solid #cdb88e; font-size: 1.3rem; }

@media (min-width: 981px) and (max-height: 860px) {
  .reactions { gap: 0.1rem; }
  .accusation { font-size: 1rem; line-height: 1.2; }
  .gazette { font-size: 1.05rem; }
}
