.heading { display: flex; gap: 0.5rem; align-items: center; justify-content: space-between; }

/* The line about "Same as last time" takes the hint's place, so nothing below it has to move. */
.lead { display: grid; }
.lead > p { grid-area: 1 / 1; }
.covered { visibility: hidden; }
.repeated { color: #125c57; font-size: 0.84rem; line-height: 1.35; }

.order { display: grid; gap: 0.35rem; margin: 0; padding: 0; }

.order > :global(li) {
  gap: 0.15rem;
  margin: 0;
  padding: 0.4rem 0.5rem 0.4rem 0.1rem;
  border: 1px solid #dbc9a4;
  border-radius: 7px;
  background: #fffaee;
}

.motion {
  display: grid;
  flex: 1;
  grid-template-columns: 1fr auto;
  gap: 0.2rem 0.4rem;
  align-items: center;
  min-width: 0;
}

.tools { display: flex; gap: 0.25rem; align-items: center; min-height: 1.65rem; }
.tools small { margin-inline-end: 0.3rem; font-weight: bold; }

.tool {
  display: inline-flex;
  align-items: center;
  align-content: center;
  height: auto;
  min-height: 1.65rem;
  padding: 0 0.5rem;
  border: 1px solid #cdb88e;
  background: none;
  font-size: 0.78rem;
}

.tool:hover { background: #efe0bf; }

.pitch { grid-column: 1 / -1; }
.guess { display: flex; grid-column: 1 / -1; gap: 0.45rem; align-items: center; }
.guess p, .opener { flex: 1; font: italic 0.92rem/1.2 var(--font-heading); color: #5d4b36; }
.guess b { white-space: nowrap; }
.initials { display: flex; gap: 1px; --side: #7a6a58; }
.initials.challenger { --side: #17706a; }

.initial {
  width: 1rem;
  height: 1rem;
  border: 1px dashed var(--side);
  border-radius: 50%;
  color: var(--side);
  font: bold 0.6rem/0.9rem var(--font-sans);
  text-align: center;
}

.initial.certain { border-style: solid; background: var(--side); color: #fff; }

.drawer {
  display: grid;
  gap: 0.25rem;
  padding: 0.5rem 0.6rem;
  border-radius: 7px;
  background: #e9dab8;
  box-shadow: inset 0 2px 5px #0003;
}

.forecast { display: grid; gap: 0.25rem; padding-top: 0.6rem; border-top: 3px double #cdb88e; }

@media (pointer: coarse) {
  .tool { min-height: 2.2rem; }
}

@media (min-width: 981px) and (max-height: 860px) {
  .order > :global(li) { padding-block: 0.2rem; }

  /* A touch screen's taller buttons reach into the space around them. */
  :is(.heading, .order) .tool { margin-block: -0.15rem; }
}
