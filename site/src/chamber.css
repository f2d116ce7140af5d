/* A question's place, below, rests on the heights and paddings of .chamber, .paper and .gavel. */
.chamber {
  display: grid;
  grid-template-columns: minmax(0, 1fr) 29rem;
  gap: 1.1rem;
  max-width: 1500px;
  min-height: min(100dvh - 3.3rem, 54rem);
  margin: 0 auto;
  padding: 0 1.1rem 1rem;
}

.scene { display: flex; flex-direction: column; gap: 0.6rem; }
.scene > :global(.panorama) { border-radius: 10px 10px 0 0; }

.paper {
  display: flex;
  flex-direction: column;
  gap: 0.6rem;
  padding: 1rem 1.1rem;
  border-radius: 4px;
  outline: none;
  background: var(--parchment);
  box-shadow: inset 0 0 50px #c9a96944;
  color: #2e2318;
}

.paper :global(h2) { font-size: 1.5rem; line-height: 1.1; }
.paper :global(.hint) { color: #6a563d; font-size: 0.84rem; line-height: 1.35; }
.paper :global(.alarm) { color: #a52a1d; font-weight: bold; }

.gavel {
  min-height: 2.8rem;
  margin-top: auto;
  background: #6e2a1c;
  color: #fff3dc;
  font: bold 1.15rem var(--font-heading);
}

.gavel:hover { background: #8a3624; }
.gavel.pinned { position: sticky; bottom: 0.5rem; }

/* A question stays above anywhere that the gavel can be, so another press there can't answer it.
   The gavel and the two paddings under it take 4.8rem, so it starts within 5rem of the page's end.
   The page fills the window, up to the top bar's 3.3rem and the chamber's 54rem, so in a taller
   window the gavel is more than 52rem down. presses.tests measures this. */
:global(dialog.confirm) {
  --room: min(100dvh - 5rem, 52rem);
  inset-block: 0 calc(100dvh - var(--room));
  max-height: var(--room);
}

@media (max-width: 980px) {
  .chamber { grid-template-columns: minmax(0, 1fr); gap: 0.6rem; padding-inline: 0.5rem; }
  .paper { padding-inline: 0.6rem; }
}

@media (min-width: 981px) and (max-height: 860px) {
  .chamber { padding-bottom: 0.5rem; }
  .scene, .paper { gap: 0.4rem; }
}
