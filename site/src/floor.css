.floor { position: relative; padding-top: calc(min(10%, 4.6rem) * 1.05 + 2rem); }

.voter {
  position: absolute;
  bottom: 0;
  display: grid;
  justify-items: center;
  width: 10%;
  border-bottom: 4px solid #5b4c68;
  font: bold clamp(0.7rem, 2.4vw, 1rem) / 1.5 var(--font-heading);
}

.voter.won { border-color: var(--lamp); }
.lobbies { display: flex; flex: 1; gap: 0.6rem; scroll-margin-bottom: 0.5rem; }

.lobby {
  display: grid;
  gap: 0.4rem;
  place-content: center;
  font-size: clamp(0.85rem, 2vw, 1.15rem);
  text-align: center;
}

.lobby strong { font: bold clamp(2.5rem, 7vw, 5rem) / 1 var(--font-heading); color: #a696b3; }
.lobby.won { box-shadow: inset 0 0 0 2px var(--lamp); }
.lobby.won strong { color: var(--lamp); }

.proceedings { margin: 0; padding: 0; list-style: none; }

.proceedings li {
  display: grid;
  gap: 0.15rem;
  margin: 0;
  padding: 0.6rem 0;
  border-bottom: 1px solid #cdb88e;
}

.count b { margin-inline-end: 0.35rem; font: bold 1.35rem var(--font-heading); }
.count.lost b { color: #7a6a58; font-weight: normal; }
.count.lost :global(.tag) { text-decoration: line-through; }

/* In one column, the gavel is pinned below the tally, so scrolling to that leaves room for it. */
@media (max-width: 980px) {
  .lobbies { scroll-margin-bottom: 5rem; }
}

@media (prefers-reduced-motion: no-preference) {
  .voter { transition: left 0.7s ease-in-out, border-color 0.7s; animation: cross 0.7s ease-out; }
  .lobby strong, .proceedings li { animation: appear 0.7s ease-in; }
}

@keyframes cross { from { left: 45%; } }
@keyframes appear { from { opacity: 0; } }
