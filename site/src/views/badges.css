.symbol {
  flex: none;
  width: 1.5rem;
  height: 1.5rem;
  fill: none;
  stroke: currentColor;
  stroke-width: 1.5;
  stroke-linecap: round;
  stroke-linejoin: round;
}

.boot { width: 1.25em; height: 1.25em; stroke-width: 1.9 }
.mode { display: inline-flex; flex: none }
.line { padding: 0.2em; border-radius: 0.35em; box-shadow: inset 0 0 0 1px rgb(59 47 38 / 0.35) }
