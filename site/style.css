@import "stet/look";

/* The green of a banana leaf. */
@palette { color: #23694d; gray: warm }

:root {
  --radius: 10px;
  --font-size: 16px;

  /* Each of these has every Vietnamese letter, which Georgia and Palatino don't. */
  --font-heading: ui-serif, "Noto Serif", Cambria, "DejaVu Serif Condensed", "DejaVu Serif", "Times New Roman", serif;

  --pen: light-dark(#c2500a, #ffa56b);
  --highlighter: light-dark(#fdefb8, #4a4020);
  --table: light-dark(#f8f3e8, #171512);
  --paper-shadow: 0 1px 2px rgb(60 40 10 / 6%), 0 8px 24px -12px rgb(60 40 10 / 22%);
  --ruled-margin: linear-gradient(var(--margin-ink), var(--margin-ink)) 1.75rem 0 / 1px 100% no-repeat;
  --margin-ink: color-mix(in srgb, var(--pen) 30%, transparent);
}

body {
  background: var(--table);
}

h2,
.viet,
[lang="vi"] {
  font-family: var(--font-heading);
}

/* The buttons at the foot of a screen. */
.actions {
  display: flex;
  flex-wrap: wrap;
  align-items: center;
  justify-content: flex-end;
  gap: 0.5rem;
}

.actions > :is(button, .button) {
  min-height: 2.75rem;
}

.actions .primary {
  min-width: 8rem;
}

/* A card from the recipe box. */
.paper {
  padding: 1.1rem 1.25rem;
  border: 1px solid var(--border);
  border-radius: var(--radius);
  background: var(--card);
  box-shadow: var(--paper-shadow);
}

/* A list of cards, in as many columns as fit. */
.tiles {
  display: grid;
  grid-template-columns: repeat(auto-fill, minmax(min(100%, var(--tile-width, 19rem)), 1fr));
  gap: 1rem;
  margin: 0;
  padding: 0;
  list-style: none;
}

.tiles > li {
  margin: 0;
}

/* A heading, with its buttons at the far end. */
.heading {
  display: flex;
  flex-wrap: wrap;
  align-items: center;
  justify-content: space-between;
  gap: 0.75rem 1rem;
}

.heading :is(h1, h2) {
  margin: 0;
  overflow-wrap: anywhere;
}

.heading h1 {
  font-size: clamp(1.8rem, 4vw, 2.4rem);
}

.heading h2 {
  font-size: 1.5rem;
}

/* A syllable that's waiting for its marks. */
.tile {
  display: inline-block;
  padding: 0 0.14em;
  border-radius: 0.2em 0.2em 0 0;
  box-shadow: 0 2px 0 color-mix(in srgb, var(--input) 70%, transparent);
  font: inherit;
  line-height: 1.45;
  touch-action: manipulation;
}

button.tile:hover {
  background: var(--muted);
}

.tile[aria-current="true"] {
  background: var(--highlighter);
  box-shadow: 0 3px 0 var(--ring);
  outline-color: transparent;
}

/* Colors aren't forced on whatever is current or pressed, so ours would mix with the system's. */
@media (forced-colors: active) {
  :root {
    --pen: currentColor;
  }

  .tile[aria-current="true"],
  button.tile[aria-current="true"]:hover {
    background: Highlight;
    color: HighlightText;
    box-shadow: none;
  }
}
