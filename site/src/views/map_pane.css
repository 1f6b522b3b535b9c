.map-pane {
  grid-area: map;
  position: relative;
  outline: 1.5px solid var(--ink);
  background: #b4d3d0;
}

canvas {
  position: absolute;
  width: 100%;
  height: 100%;
  touch-action: none;
  cursor: grab;
  outline-offset: -3px;
}

canvas.pointing { cursor: pointer }
canvas.drawing { cursor: crosshair }

.over {
  position: absolute;
  inset-inline: 0.75rem;
  display: flex;
  gap: 0.5rem;
  pointer-events: none;
}

.top { top: 0.75rem; justify-content: space-between; align-items: start }
.bottom { bottom: 0.75rem; flex-direction: column; align-items: center }
.views > button { font: 600 1.05rem var(--font-heading) }
