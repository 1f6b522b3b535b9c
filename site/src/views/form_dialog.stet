import widgets/dialog { AlertDialog }
import ../rules/refusal { Refusal, explain }
import ../state/editor

// The frame of the form for a place, a link or a line, which is its `noun`. The children are its
// fields. A click outside closes it only until it has been changed. This hears what's typed for
// itself, even text that a field can't read. Buttons send no such event, so the form says when its
// draft `differs` from how it started.
pub view FormDialog(
  noun: Str,
  is_new: Bool,
  differs: Bool,
  refusal: Refusal?,
  on.save,
  on.remove,
  children: view(),
  ...dialog,
) {
  var is_changed = false
  var began_outside = false
  live title: Text = if is_new { "Add a {noun}" } else { "Change this {noun}" }

  task notice_change {
    run while differs

    @is_changed = true
  }

  fn press(event: PointerEvent) {
    @began_outside = is_outside(event)

    // The browser would take the focus from the field that's being typed in.
    if @began_outside { event.prevent_default() }
  }

  // This widget leaves a click outside alone. A plain Dialog treats it as Escape, and empties a
  // field that it can't read even if it stays open.
  <AlertDialog
    role="dialog"
    aria-label={@title}
    on.close={editor.close()}
    on.input={@is_changed = true}
    on.mousedown={press(event)}
    on.click={if @began_outside and is_outside(event) and not @is_changed { editor.close() }}
    ...
  >
    <form on.submit={on.save()}>
      <h2>{@title}</h2>
      children()
      if refusal is some(it) { <p class="danger" role="alert">{explain(it)}</p> }
      <footer>
        if not is_new {
          <button type="button" class="ghost danger" on.click={on.remove()}>"Remove"</button>
        }
        <button type="button" on.click={editor.close()}>"Cancel"</button>
        <button class="primary">"Save"</button>
      </footer>
    </form>
  </AlertDialog>
}

// The backdrop's events go to its dialog.
fn is_outside(event: PointerEvent) -> Bool {
  event.target_is_self and not (0.0 <= event.x <= event.width and 0.0 <= event.y <= event.height)
}
