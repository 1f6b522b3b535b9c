// The tools, and a line that says what the one in hand does.
import icons { Icon }
import ../rules/town { Brush }
import ../state/atlas
import ../state/editor { Tool }
import ../state/notebook
import ./badges { BootIcon }

pub live hint: Text = match editor.tool {
  :explore => exploring_hint()
  :place if notebook.town.places.size >= 2 and not has_ways() =>
    "Click to add more places, and then choose Link to join them."
  :place => "Click the map to add a place, or click a place to change it."
  :link => second_end_hint() else "Click two places to link them, or a link's minutes to change it."
  :boots => second_end_hint() else "Click two places to put them one stride apart."
  :draw => "Drag to draw. Scenery stretches with the map, and changes no journey."
  :erase => "Drag across scenery to rub it out."
}

fn has_ways() -> Bool {
  not notebook.town.links.is_empty() or not notebook.town.lines.is_empty()
}

fn second_end_hint() -> Text? {
  "From {notebook.name_of(try editor.first_end)} to where? Click a second place."
}

fn exploring_hint() -> Text {
  if notebook.town.places.is_empty() { return "Choose Place, and put your home on the map." }
  match atlas.chart.lens {
    :sketch =>
      "This is the town as it's drawn. Drag a place to move it, or choose Time to stretch the map."
    :time(_) => {
      error = atlas.chart.typical_error else return "Link two places, and the map will stretch."
      "Distance is travel time, off by {error.to_fixed(1)} min on average. Click a place for exact rings."
    }
    :rings(center) if atlas.chart.ring_times.is_empty() =>
      "Nothing can be reached from {notebook.name_of(center)}. Try giving it a link."
    :rings(center) =>
      "Distance from {notebook.name_of(center)} is exact travel time. Click it again to let go."
  }
}

pub view Toolbar() {
  <p class="hint" role="status">{@hint}</p>
  if editor.tool == :draw {
    <div class="tray" role="group" aria-label="Brush">
      for brush in Brush.all {
        <button
          class="small"
          aria-pressed={editor.brush == brush}
          on.click={editor.choose_brush(brush)}
        >
          {brush.label}
        </button>
      }
    </div>
  }
  <div class="tray tools" role="group" aria-label="Tool">
    for tool in Tool.all {
      <button aria-pressed={editor.tool == tool} on.click={editor.take_up(tool)}>
        <ToolIcon tool={tool}/>{tool.label}
      </button>
    }
  </div>
}

view ToolIcon(tool: Tool) {
  match tool {
    :explore => <Icon name={icons.compass}/>
    :place => <Icon name={icons.map_pin_plus}/>
    :link => <Icon name={icons.route}/>
    :boots => <BootIcon/>
    :draw => <Icon name={icons.pencil}/>
    :erase => <Icon name={icons.eraser}/>
  }
}
