@import "stet/look";

@palette { color: #b5382c; gray: warm }

:root {
  --ink: #3b2f26;
  --paper: #fffaec;
  --rule: #dfd1ad;
  --tint: #f5ebd0;
  --red: #b5382c;
  --font-heading: "Iowan Old Style", "Palatino Linotype", Palatino, Georgia, "Liberation Serif", serif;
}

main {
  display: grid;
  grid-template: "masthead map" auto "sidebar map" minmax(0, 1fr) / 22rem minmax(0, 1fr);
  height: 100dvh;
  background: var(--paper);
  color: var(--ink);
}

.masthead {
  grid-area: masthead;
  padding: 1.1rem 1.25rem 0.75rem;

  h1 { margin: 0; font-size: 1.75rem; line-height: 1.15 }
  p { margin: 0; font: italic 1.05rem var(--font-heading); color: var(--red) }
}

@media (max-width: 56rem) {
  main {
    grid-template: "masthead" auto "map" max(24rem, 68dvh) "sidebar" 1fr / minmax(0, 1fr);
    height: auto;
    min-height: 100dvh;
  }

  .masthead { padding-block: 0.6rem }
}
