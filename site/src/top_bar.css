.top-bar {
  display: flex;
  flex-wrap: wrap;
  gap: 0 1rem;
  align-items: center;
  max-width: 1500px;
  min-height: 3.3rem;  /* The chamber's height and a question's place rest on this (chamber.css). */
  margin: 0 auto;
  padding: 0.4rem 1.1rem;
}

h1 { color: var(--lamp); font-size: 1.35rem; }
.books { display: flex; margin-inline-start: auto; }
.booklet { width: fit-content; max-width: min(74rem, 100vw - 1rem); }

.cover {
  display: flex;
  gap: 1rem;
  align-items: center;
  justify-content: space-between;
  margin-bottom: 0.5rem;
}

h2 { color: var(--lamp); font-size: 1.5rem; }

@media (max-width: 620px) {
  .top-bar { justify-content: space-between; }
  .books { flex-basis: 100%; justify-content: space-between; }
}

/* This leaves room for a touch screen's taller buttons. */
@media (min-width: 981px) and (max-height: 860px) {
  .top-bar { padding-block: 0; }
}
