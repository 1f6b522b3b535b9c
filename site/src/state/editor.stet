// The tool that's in hand, and the form that's open.
import widgets/toasts
import ../rules/boots
import ../rules/line_draft { LineDraft }
import ../rules/link { Link, Minutes, PlaceId }
import ../rules/link_draft { LinkDraft }
import ../rules/place_draft { PlaceDraft }
import ../rules/refusal { Refusal, explain }
import ../rules/town { Brush, Place, Spot }
import ./atlas
import ./notebook { name_of }

pub table Tool | label: Str | shortcut: Str | needs_sketch: Bool {
  explore      | "Explore"  | "v"           | false
  place        | "Place"    | "p"           | true
  link         | "Link"     | "l"           | false
  boots        | "Boots"    | "b"           | false
  draw         | "Draw"     | "d"           | true
  erase        | "Erase"    | "e"           | true
}

// Each form starts with a draft. It has the id or the position of what it changes, unless that's
// new.
pub type Form =
  | place(id: PlaceId?, PlaceDraft)
  | link(at: Size?, LinkDraft)
  | line(at: Size?, LineDraft)
  | help

var chosen_tool = Tool.explore
pub var brush = Brush.woods
pub var form: Form? = none

// The first of the two places that a new link needs.
pub var first_end: PlaceId? = none

// Nothing can be drawn on a sheet that's stretched.
pub live tool = if @chosen_tool.needs_sketch and atlas.shown != :sketch {
  Tool.explore
} else {
  @chosen_tool
}

pub fn take_up(wanted: Tool) {
  @chosen_tool = wanted
  @first_end = none
  if wanted.needs_sketch and atlas.shown != :sketch { atlas.show(:sketch) }
}

pub fn choose_brush(wanted: Brush) { @brush = wanted }

pub fn open(wanted: Form) { @form = wanted }

pub fn close() {
  @form = none
  @first_end = none
}

task drop_unfinished {
  restart on notebook.swaps

  // The message stays, since the person may be in that other tab for a while.
  if notebook.is_from_outside and @form is some(opened) and opened is not :help {
    message = "Another tab changed the map, so the form was closed without saving."
    toasts.show(message, kind: :warning, duration: 0s)
  }

  close()
}

pub fn click_place(id: PlaceId) {
  match @tool {
    :explore => atlas.toggle_rings(id)
    :place => open_place(id)
    :link | :boots => pick_end(id)
    :draw | :erase => {}
  }
}

pub fn click_ground(spot: Spot) {
  @first_end = none
  if @tool == :place { start_place(spot) }
}

// A second click on the first place lets go of it.
fn pick_end(id: PlaceId) {
  match @first_end.take() {
    none => @first_end = id
    some(from) if from == id => {}
    some(from) if @tool == :boots => lace_up(boots.between(from, id))
    some(from) => open(:link(none, LinkDraft { from, to: id }))
  }
}

pub fn start_place(spot: Spot) { open(:place(none, PlaceDraft { spot })) }

pub fn open_place(id: PlaceId) {
  open(:place(id, PlaceDraft.from_place(notebook.town.place(id) else return)))
}

pub fn save_place(existing: PlaceId?, draft: PlaceDraft) {
  (name, symbol, spot) = draft.to_parts()
  notebook.change(it => {
    if existing is some(id) {
      it.change_place(Place { id, name, symbol, spot })
    } else {
      _ = it.add_place(name, symbol, spot)
    }
  })

  close()
}

pub fn remove_place(id: PlaceId) {
  notebook.change(it => it.remove_place(id))
  close()
}

pub fn start_link() { open(:link(none, LinkDraft.blank(notebook.town))) }

pub fn open_link(at: Size) {
  open(:link(at, LinkDraft.from_link(notebook.town.links[at])))
}

pub fn save_link(at: Size?, draft: LinkDraft) {
  link = draft.to_link()
  before = copy notebook.town
  is_kept = notebook.change(it => {
    if at is some(position) { it.change_link(position, link) } else { it.add_link(link) }
  })

  if is_kept and at is none and before.quickest_twin(link) is some(row) {
    report_again(before.links[row].minutes, notebook.town.links[row], link.minutes)
  }

  if link.mode == :boots { atlas.wear_boots(true) }
  close()
}

// Says what became of a link that was entered again.
fn report_again(was: Minutes, now: Link, entered: Minutes) {
  subject = "The {now.mode.name} between {name_of(now.from)} and {name_of(now.to)}"
  if now.minutes != was {
    toasts.show("{subject} now takes {now.minutes} min. It was {was}.", kind: :success)
  } else if entered == was {
    toasts.show("{subject} already takes {was} min.")
  } else {
    reason = "since adding a link never lengthens a journey"
    advice = "To make it {entered}, open it in the Links tab."
    toasts.show(
      "{subject} still takes {was} min, {reason}. {advice}",
      kind: :warning,
      duration: 15s,
    )
  }
}

pub fn remove_link(at: Size) {
  notebook.change(it => it.remove_link(at))
  close()
}

pub fn start_line() {
  open(:line(none, LineDraft.blank(notebook.town))) catch refusal { refuse(refusal) }
}

pub fn open_line(at: Size) {
  open(:line(at, LineDraft.from_line(notebook.town.lines[at])))
}

pub fn save_line(at: Size?, draft: LineDraft) {
  line = draft.to_line()
  notebook.change(it => {
    if at is some(position) { it.change_line(position, line) } else { it.add_line(line) }
  })

  close()
}

pub fn remove_line(at: Size) {
  notebook.change(it => it.remove_line(at))
  close()
}

// Adds these boots, unless they're there already, and shows what they do to the town.
pub fn lace_up(pair: Link) {
  take_up(:explore)
  if not notebook.town.has_twin(pair) {
    notebook.change(it => it.add_link(pair)) catch refusal { return refuse(refusal) }
  }

  atlas.wear_boots(true)
  if atlas.shown == :sketch { atlas.show(:time) }
}

pub fn refuse(refusal: Refusal) { toasts.show(explain(refusal), kind: :warning) }
