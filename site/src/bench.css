.bench { display: grid; grid-template-columns: repeat(9, minmax(0, 1fr)); }

.seat {
  position: relative;
  display: grid;
  gap: 0;
  justify-items: center;
  min-width: 0;
  padding: 0.25rem 0 0.3rem;
  border-radius: 10px;
}

.seat:hover { background: #ffffff0d; }
.seat[aria-pressed="true"] { background: var(--panel); box-shadow: inset 0 0 0 1px var(--lamp); }
.seat b { font: bold clamp(0.72rem, 2.4vw, 1rem) / 1.4 var(--font-heading); }

.banner {
  display: flex;
  gap: 0.2rem;
  align-items: center;
  color: var(--cause);
  font-size: 0.78rem;
}

.banner :global(svg), .sounded :global(svg) { width: 0.85rem; height: 0.85rem; }

.sounded {
  position: absolute;
  top: 0.1rem;
  right: 0.1rem;
  display: flex;
  padding: 0.15rem;
  border-radius: 50%;
  background: var(--lamp);
  color: var(--rock);
}

.interview { display: grid; grid-template-columns: 1fr 17.5rem; gap: 0.8rem 1.2rem; outline: none; }
.talk { display: grid; gap: 0.5rem; align-content: start; }
h2 { font-size: 1.3rem; }
.ask { border: 1px solid var(--lamp); background: none; color: var(--lamp); }
.ask:hover:enabled { background: #ffd98a22; }

blockquote {
  padding: 0;
  border: 0;
  color: var(--lamp);
  font: italic 1.15rem/1.3 var(--font-heading);
}

.ranking { margin: 0.2rem 0 0; padding-inline-start: 1.3rem; line-height: 1.75; }
.ranking li { margin: 0; }

@media (max-width: 620px) {
  .interview { grid-template-columns: 1fr; }
}

@media (min-width: 981px) and (max-height: 860px) {
  .ranking { line-height: 1.6; }
}
