@import "stet/look";

@palette { color: #b5382c; gray: warm }

:root {
  --ink: #3b2f26;
  --paper: #fffaec;
  --rule: #dfd1ad;
  --tint: #f5ebd0;
  --red: #b5382c;
  --boots: #8236a8;
  --font-heading: "Iowan Old Style", "Palatino Linotype", Palatino, Georgia, "Liberation Serif", serif;
}

/* The lists always get room for three rows. If the window is too short for that, the page scrolls. */
main {
  --lists: 22.5rem;
  display: grid;
  grid-template: "masthead map" auto "sidebar map" minmax(var(--lists), 1fr) "boots map" auto / 22rem minmax(0, 1fr);
  min-height: 100dvh;
  --secondary: #efe3c4;
  --accent: var(--tint);
  --popover: var(--paper);
  --border: var(--rule);
  background: var(--paper);
  color: var(--ink);
}

/* A line's row is the tallest. */
main:has(.lines > li:nth-child(3)) { --lists: 29.5rem }

.masthead {
  grid-area: masthead;
  padding: 1.1rem 1.25rem 0.75rem;

  h1 { margin: 0; font-size: 1.75rem; line-height: 1.15 }
  p { margin: 0; font: italic 1.05rem var(--font-heading); color: var(--red) }
  button { font: inherit; color: var(--ink); text-decoration: underline }
}

/* A row of buttons that lies over the map. */
.tray {
  display: flex;
  gap: 2px;
  padding: 3px;
  border: 1.5px solid var(--ink);
  border-radius: 0.7rem;
  background: var(--paper);
  box-shadow: 0 2px 0 rgb(59 47 38 / 0.25);
  pointer-events: auto;
}

.tray > button { border: 0; background: none; box-shadow: none; color: var(--ink) }
.tray > button:hover:enabled { background: var(--tint) }
.tray > button[aria-pressed="true"]:enabled { background: var(--ink); color: var(--paper) }

dialog { width: min(26rem, 100vw - 2rem); border: 1.5px solid var(--ink); background: var(--paper) }
dialog h2 { font: 700 1.35rem var(--font-heading) }
dialog footer > .danger { margin-inline-end: auto }

/* Tiles in a form, of which one is chosen. */
.choices {
  display: grid;
  grid-template-columns: repeat(auto-fit, minmax(17%, 1fr));
  gap: 0.35rem;

  > button { flex-direction: column; gap: 0.15rem; height: auto; padding: 0.45rem 0; font-size: 0.8rem }
  > button[aria-pressed="true"] { background: white; box-shadow: inset 0 0 0 2px var(--ink) }
}

@media (max-width: 56rem) {
  main {
    grid-template: "masthead" auto "map" max(24rem, 68dvh) "boots" auto "sidebar" 1fr / minmax(0, 1fr);
  }

  .masthead { padding-block: 0.6rem }
}
