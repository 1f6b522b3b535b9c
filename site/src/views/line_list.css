ul { margin: 0; padding: 0 }
li { display: flex; align-items: center; gap: 0.6rem; margin: 0; padding-block: 0.35rem }
li > div { flex: 1; overflow-wrap: anywhere }
b { font: 600 1.02rem var(--font-heading) }
small { display: block }
.off > :global(.mode) { opacity: 0.35 }
