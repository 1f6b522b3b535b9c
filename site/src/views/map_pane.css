.map-pane {
  grid-area: map;
  position: relative;
  outline: 1.5px solid var(--ink);
  background: #b4d3d0;
}

canvas {
  position: absolute;
  width: 100%;
  height: 100%;
  touch-action: none;
  cursor: grab;
  outline-offset: -3px;
}

canvas.pointing { cursor: pointer }

.over {
  position: absolute;
  inset-inline: 0.75rem;
  display: flex;
  gap: 0.5rem;
  pointer-events: none;
}

.top { top: 0.75rem; justify-content: space-between; align-items: start }

.tray {
  display: flex;
  gap: 2px;
  padding: 3px;
  border: 1.5px solid var(--ink);
  border-radius: 0.7rem;
  background: var(--paper);
  box-shadow: 0 2px 0 rgb(59 47 38 / 0.25);
  pointer-events: auto;
}

.tray > :global(button) { border: 0; background: none; box-shadow: none; color: var(--ink) }
.tray > :global(button:hover:enabled) { background: var(--tint) }
.tray > :global(button[aria-pressed="true"]:enabled) { background: var(--ink); color: var(--paper) }
.views > button { font: 600 1.05rem var(--font-heading) }
