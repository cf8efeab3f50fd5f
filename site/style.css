@import "stet/look";

@palette { color: #c8482f; gray: warm }

:root {
  --radius: 12px;
  --font-heading: "Iowan Old Style", Palatino, Georgia, "Liberation Serif", serif;
}

/* A scroll bar that comes or goes mustn't move a button. A narrower page always has one. */
@media (min-width: 601px) {
  :root { scrollbar-gutter: stable; }
}

.card { display: grid; gap: 8px; margin: 0; padding: 12px 16px 14px; border-radius: 18px; }
.card > header { display: flex; flex-wrap: wrap; align-items: center; gap: 4px 10px; }
.card > header > h2 { margin: 0; font: 700 1.25rem var(--font-heading); }
.card p { margin: 0; }
