ul { margin: 0; padding: 0 }
li { display: flex; align-items: center; gap: 0.6rem; margin: 0; padding-block: 0.35rem }
li > div { flex: 1; overflow-wrap: anywhere }
b { font: 600 1.02rem var(--font-heading) }
small { display: block }
.off > :global(.mode) { opacity: 0.35 }

/* In a short window, a line's details run under its buttons too, so that three rows fit. */
@media (max-height: 29.5rem) {
  li { display: grid; grid-template-columns: auto minmax(0, 1fr) auto auto; row-gap: 0; line-height: 1.15 }
  li > div { display: contents }
  small { order: 1; grid-column: 2 / -1; line-height: inherit }
}
