.map-pane {
  grid-area: map;
  position: relative;
  outline: 1.5px solid var(--ink);
  background: #b4d3d0;
}

canvas {
  position: absolute;
  width: 100%;
  height: 100%;
  touch-action: none;
  cursor: grab;
  outline-offset: -3px;
}

canvas.pointing { cursor: pointer }
canvas.drawing { cursor: crosshair }

.over {
  position: absolute;
  inset-inline: 0.75rem;
  display: flex;
  gap: 0.5rem;
  pointer-events: none;
}

.top { top: 0.75rem; justify-content: space-between; align-items: start }
.bottom { bottom: 0.75rem; flex-direction: column; align-items: center }
.views > button { font: 600 1.05rem var(--font-heading) }

/* The map stays in sight while a sidebar that's taller than the window scrolls past it. */
@media (width > 56rem) {
  .map-pane { position: sticky; top: 0; height: 100dvh }
}

@media (max-width: 40rem) {
  .over { inset-inline: 0.4rem; gap: 0.3rem }
  .views > button { padding-inline: 0.4rem; font-size: 0.95rem }
  .top :global(button.icon) { width: 2rem; min-width: 0 }
}
