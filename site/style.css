@import "stet/look";

/* The green of a banana leaf. */
@palette { color: #23694d; gray: warm }

:root {
  --radius: 10px;
  --font-size: 16px;

  /* Georgia and Palatino have no letters with two marks, so they aren't among these. */
  --font-heading: ui-serif, "Noto Serif", Cambria, "Times New Roman", "Liberation Serif", serif;

  --pen: light-dark(#c2500a, #ffa56b);
  --highlighter: light-dark(#fdefb8, #4a4020);
  --table: light-dark(#f8f3e8, #171512);
  --paper-shadow: 0 1px 2px rgb(60 40 10 / 6%), 0 8px 24px -12px rgb(60 40 10 / 22%);
  --ruled-margin: linear-gradient(var(--margin-ink), var(--margin-ink)) 1.75rem 0 / 1px 100% no-repeat;
  --margin-ink: color-mix(in srgb, var(--pen) 30%, transparent);
}

body {
  background: var(--table);
}

.viet {
  font-family: var(--font-heading);
}

/* The buttons at the foot of a screen. */
.actions {
  display: flex;
  flex-wrap: wrap;
  align-items: center;
  justify-content: flex-end;
  gap: 0.5rem;
}

.actions .primary {
  min-width: 8rem;
  min-height: 2.75rem;
}
