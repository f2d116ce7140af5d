@import "stet/look";

@palette { color: #b5651d; gray: warm }

:root {
  --rock: #17121d;
  --panel: #241c2d;
  --lamp: #ffd98a;
  --ember: #ff9283;
  --parchment: #f5ead2;
  --font-heading: "Iowan Old Style", "Palatino Linotype", Palatino, Georgia, "Liberation Serif", serif;
  --font-sans: "Avenir Next", "Segoe UI", Roboto, "Liberation Sans", sans-serif;
}

html, body, .dark { background: var(--rock); }
h1, h2, h3, p, blockquote, dl, dd { margin: 0; }
h2 { font-family: var(--font-heading); }

dialog {
  --background: var(--panel);
  --card: var(--panel);
  --popover: var(--panel);
  background: var(--panel);
}

dialog :is(td, th) { padding-inline: 0.5rem; background: var(--panel); }

[data-cause="seal"] { --cause: light-dark(#2f528f, #a9c3f5); }
[data-cause="farm"] { --cause: light-dark(#2c611f, #a5dc74); }
[data-cause="move"] { --cause: light-dark(#963d0e, #ffab77); }
[data-cause="comfort"] { --cause: light-dark(#80347a, #eba9e0); }

/* A screen that's headed by the town at full width. */
.tableau { max-width: 1400px; margin: 0 auto; }

.eyebrow {
  font: bold 0.72rem/1.4 var(--font-sans);
  letter-spacing: 0.11em;
  text-transform: uppercase;
  color: light-dark(#735a3b, #c2afc0);
}

.tag {
  padding: 0.13em 0.45em;
  border-radius: 5px;
  background: color-mix(in srgb, currentColor 13%, transparent);
  font-weight: bold;
  white-space: nowrap;
}

.tag[data-cause] { color: var(--cause); }

.tag svg {
  display: inline;
  width: 1em;
  height: 1em;
  margin-inline-end: 0.25em;
  vertical-align: -0.14em;
}

.panel { flex: 1; padding: 0.8rem 1rem; border-radius: 10px; background: var(--panel); }
.portrait { display: block; width: 100%; max-width: 4.6rem; height: auto; }

/* All nine members in a row, each above their name. */
.faces { display: grid; grid-template-columns: repeat(9, minmax(0, 1fr)); }

.faces > div {
  display: grid;
  justify-items: center;
  font: bold clamp(0.7rem, 2.4vw, 1rem) / 1.5 var(--font-heading);
}

/* A laptop's window is short, so this and each screen's own sheet close up to fit it. A touch
   screen gets the same text as a mouse, where the look would make it larger. */
@media (min-width: 981px) and (max-height: 860px) {
  body { font-size: 0.875rem; }
  .portrait { max-width: 3.4rem; }
  .panel { padding-block: 0.5rem; }
}
