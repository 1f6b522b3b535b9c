// The tool that's in hand, and the form that's open.
import ../rules/link { PlaceId }
import ../rules/town { Place, Spot }
import ./atlas
import ./notebook

pub table Tool | label: Str | needs_sketch: Bool {
  explore      | "Explore"  | false
  place        | "Place"    | true
}

pub type Form = new_place(Spot) | place(Place)

var chosen_tool = Tool.explore
pub var form: Form? = none

// Nothing can be drawn on a sheet that's stretched.
pub live tool = if @chosen_tool.needs_sketch and atlas.shown != :sketch {
  Tool.explore
} else {
  @chosen_tool
}

pub fn take_up(wanted: Tool) {
  @chosen_tool = wanted
  if wanted.needs_sketch and atlas.shown != :sketch { atlas.show(:sketch) }
}

pub fn open(wanted: Form) { @form = wanted }

pub fn close() { @form = none }

task drop_unfinished {
  restart on notebook.swaps

  close()
}

pub fn click_place(id: PlaceId) {
  match @tool {
    :explore => atlas.toggle_rings(id)
    :place => open(:place(notebook.town.place(id) else return))
  }
}

pub fn click_ground(spot: Spot) {
  if @tool == :place { open(:new_place(spot)) }
}
