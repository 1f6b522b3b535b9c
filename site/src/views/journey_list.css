.origin { display: flex; align-items: center; gap: 0.75rem; white-space: nowrap }
.origin > select { flex: 1; min-width: 0 }

.trips, .legs { margin: 0; padding: 0; list-style: none }
.trips { margin-inline: -0.5rem }
.trips > li { margin: 0; border-radius: 0.5rem }
.trips > li:has(button:hover, [aria-expanded="true"]) { background: var(--tint) }

.trip {
  display: grid;
  grid-template-columns: auto minmax(0, 1fr) auto;
  align-items: center;
  gap: 0 0.6rem;
  width: 100%;
  padding: 0.25rem 0.5rem 0.35rem;
  text-align: start;
}

button.trip > :global(svg) { grid-row: span 2 }
.name { font: 600 1.02rem / 1.35 var(--font-heading); overflow-wrap: anywhere }
.time { margin-inline-start: auto; font-variant-numeric: tabular-nums; white-space: nowrap }
.was { margin-inline-end: 0.35rem; color: var(--boots) }
.delay { color: var(--red) }
.stopped { margin: 0; padding-block: 0.4rem; overflow-wrap: anywhere }

.strip { display: flex; grid-column: 2 / -1; height: 5px }
.strip > span { border-inline-end: 1px solid var(--paper); border-radius: 3px }
.strip > .wait { background: repeating-linear-gradient(120deg, var(--ink) 0 1px, transparent 1px 4px) }
.strip > .ride { box-shadow: inset 0 0 0 1px rgb(59 47 38 / 0.35) }

.legs { padding: 0.1rem 0.5rem 0.5rem 2.6rem }
.legs > li { display: flex; align-items: center; gap: 0.5rem; margin: 0.15rem 0 0 }
.words { overflow-wrap: anywhere }
.words > small { display: block }
