.help { width: min(38rem, 100vw - 2rem) }
h2 { margin: 0 }
b { font: 700 1.05rem var(--font-heading) }
.keys { display: block; columns: 2; column-gap: 2rem }
.keys > :global(*) { padding-block: 0.2rem; break-inside: avoid }

@media (max-width: 40rem) {
  .keys { display: none }
}
