ul { margin: 0; padding: 0 }
li { display: flex; align-items: center; gap: 0.6rem; margin: 0; padding-block: 0.25rem }
b { flex: 1; font: 600 1.02rem var(--font-heading); overflow-wrap: anywhere }
