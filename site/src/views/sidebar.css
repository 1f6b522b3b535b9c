aside { grid-area: sidebar; display: flex; flex-direction: column; min-height: 0 }
.tabs { flex: none; margin: 0 1.25rem }

.panel {
  display: grid;
  grid-template-columns: minmax(0, 1fr);
  grid-auto-rows: max-content;
  gap: 0.6rem;
  margin: 0;
  padding: 0.75rem 1.25rem;
  overflow-y: auto;
}

/* Beside the map, a list scrolls in the room that it's given. Below it, it's as long as it likes. */
@media (width > 56rem) {
  aside { contain: size }
}
