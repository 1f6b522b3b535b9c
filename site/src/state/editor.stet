// The tool that's in hand, and the form that's open.
import ../rules/link { Link, Minutes, Mode, PlaceId }
import ../rules/town { Place, Spot }
import ./atlas
import ./notebook

pub table Tool | label: Str | needs_sketch: Bool {
  explore      | "Explore"  | false
  place        | "Place"    | true
  link         | "Link"     | false
}

// What a link's form starts with. `at` is its position in the town's list, unless it's new.
pub data LinkDraft {
  at: Size? = none,
  from: PlaceId,
  to: PlaceId,
  mode: Mode = :walk,
  minutes: Minutes? = none,
}

pub type Form = new_place(Spot) | place(Place) | link(LinkDraft)

var chosen_tool = Tool.explore
pub var form: Form? = none

// The first of the two places that a new link needs.
pub var first_end: PlaceId? = none

// Nothing can be drawn on a sheet that's stretched.
pub live tool = if @chosen_tool.needs_sketch and atlas.shown != :sketch {
  Tool.explore
} else {
  @chosen_tool
}

pub fn take_up(wanted: Tool) {
  @chosen_tool = wanted
  @first_end = none
  if wanted.needs_sketch and atlas.shown != :sketch { atlas.show(:sketch) }
}

pub fn open(wanted: Form) { @form = wanted }

pub fn close() {
  @form = none
  @first_end = none
}

task drop_unfinished {
  restart on notebook.swaps

  close()
}

pub fn click_place(id: PlaceId) {
  match @tool {
    :explore => atlas.toggle_rings(id)
    :place => open(:place(notebook.town.place(id) else return))
    :link => pick_end(id)
  }
}

pub fn click_ground(spot: Spot) {
  @first_end = none
  if @tool == :place { open(:new_place(spot)) }
}

pub fn open_link(at: Size) {
  link = notebook.town.links[at]
  open(:link(LinkDraft {
    at,
    from: link.from,
    to: link.to,
    mode: link.mode,
    minutes: link.minutes,
  }))
}

// A second click on the first place lets go of it.
fn pick_end(id: PlaceId) {
  match @first_end.take() {
    none => @first_end = id
    some(from) => if from != id { open(:link(LinkDraft { from, to: id })) }
  }
}

pub fn save_link(at: Size?, link: Link) {
  notebook.change(it => {
    if at is some(position) { it.change_link(position, link) } else { it.add_link(link) }
  })

  close()
}

pub fn remove_link(at: Size) {
  notebook.change(it => it.remove_link(at))
  close()
}
