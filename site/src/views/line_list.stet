import icons { Icon }
import ../rules/line { Line }
import ../state/editor
import ../state/notebook { name_of }
import ./badges { LineIcon }

pub view LineList() {
  <button disabled={notebook.town.places.size < 2} on.click={editor.start_line()}>
    <Icon name={icons.plus}/>"Add a line"
  </button>
  if notebook.town.lines.is_empty() {
    <p class="empty">
      "There are no lines yet. A line needs two places, and has one wait to board."
    </p>
  }
  <ul class="lines" tabindex="-1">
    for at, line in notebook.town.lines key at { <LineRow at={at} line={line}/> }
  </ul>
}

view LineRow(at: Size, line: Line) {
  <li class.off={not line.is_running}>
    <LineIcon mode={line.mode} color={line.color}/>
    <div>
      <b>"{line.name} "</b>
      <small class="muted">"{line.mode.label}, {line.stops.size} stops, wait {line.wait} "</small>
      <small class="muted">
        "{name_of(line.stops[0])} – {name_of(line.stops[line.stops.size - 1])}"
      </small>
    </div>
    <input
      type="checkbox"
      role="switch"
      aria-label="{line.name} is running"
      data-tip="Running"
      checked={line.is_running}
      on.change={notebook.change(it => it.switch_line(at, checked))}
    />
    <button
      class="ghost icon small"
      aria-label="Change {line.name}"
      on.click={editor.open_line(at)}
    >
      <Icon name={icons.pencil}/>
    </button>
  </li>
}
