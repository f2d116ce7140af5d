/* The gauges overlap the bare rock at the foot of the picture. */
.gauges {
  position: relative;
  display: grid;
  grid-template-columns: repeat(3, 1fr) auto auto;
  gap: 0.5rem 1.3rem;
  margin-top: -3.9%;
  padding: 0.5rem 1rem;
  border-radius: 10px;
  background: var(--panel);
}

dt { color: var(--cause, #c2afc0); font-weight: bold; white-space: nowrap; }
dt em { color: var(--lamp); font: italic 0.9rem var(--font-heading); }

dd {
  display: flex;
  gap: 3px;
  align-items: center;
  height: 1.3rem;
  font: bold 1.15rem var(--font-heading);
}

.step {
  flex: 1;
  height: 0.65rem;
  border: 1px solid var(--cause);
  border-radius: 3px;
  opacity: 0.5;
  transition: background 1s;
}

.step.built { background: var(--cause); opacity: 1; }
.suspicion { position: relative; padding-inline-start: 2.7rem; }
.suspicion.grave dd { color: var(--ember); }
.jar { position: absolute; inset: 0 auto auto 0; width: 2.2rem; }

.briefing { display: grid; gap: 0.15rem; padding-inline: 1rem; }
.briefing b { color: var(--lamp); }

dt :global(svg), .briefing :global(svg) {
  display: inline;
  width: 1em;
  height: 1em;
  margin-inline-end: 0.35em;
  vertical-align: -0.14em;
}

@media (max-width: 620px) {
  .gauges { grid-template-columns: repeat(3, 1fr); column-gap: 0.6rem; padding-inline: 0.6rem; }
  .suspicion { grid-column: span 2; }
  .briefing { padding-inline: 0.6rem; }
}
