dl { max-width: 38rem; }
dt { margin-top: 0.8rem; color: inherit; font: bold 1.15rem var(--font-heading); }
dd { margin-top: 0.15rem; color: #ddd2dc; }
ul { margin: 0.4rem 0; }
li { margin: 0; }
