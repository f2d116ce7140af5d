.welcome {
  display: grid;
  grid-template-columns: 1.35fr 1fr;
  gap: 1.5rem 4rem;
  max-width: 70rem;
  margin: 0 auto;
  padding: 0.25rem 1.25rem 1.5rem;
}

h1 { font-size: clamp(2.1rem, 4.6vw, 3.4rem); line-height: 1.05; color: var(--lamp); }
p { margin-top: 0.9rem; font: 1.2rem/1.45 var(--font-heading); }
em { color: var(--lamp); }
.aims { display: grid; gap: 0.55rem; }

.aim {
  display: grid;
  grid-template-columns: auto 1fr;
  gap: 0 0.9rem;
  align-items: center;
  padding: 0.6rem 1rem;
  border: 1px solid color-mix(in srgb, var(--cause) 45%, transparent);
  border-radius: 10px;
  background: color-mix(in srgb, var(--cause) 9%, transparent);
  text-align: start;
  transition: background 0.15s;
}

.aim:hover { background: color-mix(in srgb, var(--cause) 22%, transparent); }
.aim strong { font: bold 1.2rem var(--font-heading); color: var(--cause); }
.aim :global(svg) { grid-row: span 2; width: 1.8rem; height: 1.8rem; color: var(--cause); }

@media (max-width: 800px) {
  .welcome { grid-template-columns: 1fr; }
}
