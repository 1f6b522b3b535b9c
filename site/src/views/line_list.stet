import ../rules/line { Line }
import ../state/notebook { name_of }
import ./badges { LineIcon }

pub view LineList() {
  if notebook.town.lines.is_empty() {
    <p class="empty">
      "There are no lines yet. On a line you wait once, and ride past many stops."
    </p>
  }
  <ul tabindex="-1">
    for at, line in notebook.town.lines key at { <LineRow at={at} line={line}/> }
  </ul>
}

view LineRow(at: Size, line: Line) {
  <li class.off={not line.is_running}>
    <LineIcon mode={line.mode} color={line.color}/>
    <div>
      <b>"{line.name} "</b>
      <small class="muted">"{line.mode.label}, {line.stops.size} stops, wait {line.wait} "</small>
      <small class="muted">
        "{name_of(line.stops[0])} – {name_of(line.stops[line.stops.size - 1])}"
      </small>
    </div>
    <input
      type="checkbox"
      role="switch"
      aria-label="{line.name} is running"
      data-tip="Running"
      checked={line.is_running}
      on.change={notebook.change(it => it.switch_line(at, checked))}
    />
  </li>
}
