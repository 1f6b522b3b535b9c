import widgets/dialog { AlertDialog }
import ../state/editor

// Holds a form, which a click outside closes only until it has been changed. This hears what's
// typed for itself, even text that a field can't read. Buttons send no such event, so the form says
// when it `differs` from how it started.
pub view FormDialog(differs: Bool, children: view(), ...dialog) {
  var is_changed = false
  var began_outside = false

  task notice_change {
    run while differs

    @is_changed = true
  }

  fn press(event: PointerEvent) {
    @began_outside = is_outside(event)

    // The browser would take the focus from the field that's being typed in.
    if @began_outside { event.prevent_default() }
  }

  // This widget leaves a click outside alone. A plain Dialog treats it as Escape, and empties a
  // field that it can't read even if it stays open.
  <AlertDialog
    role="dialog"
    on.close={editor.close()}
    on.input={@is_changed = true}
    on.mousedown={press(event)}
    on.click={if @began_outside and is_outside(event) and not @is_changed { editor.close() }}
    ...
  >
    children()
  </AlertDialog>
}

// The backdrop's events go to its dialog.
fn is_outside(event: PointerEvent) -> Bool {
  event.target_is_self and not (0.0 <= event.x <= event.width and 0.0 <= event.y <= event.height)
}
