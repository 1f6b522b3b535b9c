/* Only the fields scroll, so a refusal and the buttons stay in sight however long the line is. */
.line-form[open], .line-form > :global(form) { display: flex; flex-direction: column }
.line-form > :global(form) { min-height: 0 }
.fields { display: grid; gap: 0.75rem; margin: -0.25rem; padding: 0.25rem; overflow-y: auto }
.line-form :global(p) { margin: 0 }

.pair { display: grid; grid-template-columns: minmax(0, 1fr) 5.5rem; gap: 0.75rem; align-items: start }
.pair input { width: 100%; min-width: 0 }
.choices > button { flex-direction: row; gap: 0.4rem }

.stops { display: grid; gap: 0.25rem; min-width: 0 }
.stop, .hop { display: flex; align-items: center; gap: 0.4rem }
.stop > span { flex: none; width: 1.2rem; font-weight: 600; text-align: end }
.stop > select { flex: 1; min-width: 0 }
.hop { padding-inline-start: 1.6rem }
.hop > input { width: 3.75rem }
.insert { margin-inline-start: auto }
