import ../rules/link { PlaceId }
import ../rules/place_draft { PlaceDraft }
import ../rules/refusal { explain }
import ../rules/town { Symbol }
import ../state/editor
import ./badges { SymbolIcon }
import ./form_dialog { FormDialog }

// Adds a place, or changes the one that has this `id`.
pub view PlaceForm(id: PlaceId?, start: PlaceDraft) {
  var draft = start
  var problem = ""
  live title = if id is none { "Add a place" } else { "Change this place" }

  fn save() {
    editor.save_place(id, @draft) catch refusal { @problem = explain(refusal) }
  }

  <FormDialog aria-label={@title} differs={@draft != start}>
    <form on.submit={save()}>
      <h2>{@title}</h2>
      <label>"Name" <input autofocus autocomplete="off" value={edit @draft.name}/></label>
      <fieldset class="choices">
        <legend>"Symbol"</legend>
        for it in Symbol.all {
          <button type="button" aria-pressed={@draft.symbol == it} on.click={@draft.symbol = it}>
            <SymbolIcon symbol={it}/>{it.label}
          </button>
        }
      </fieldset>
      if not @problem.is_empty() { <p class="danger" role="alert">{@problem}</p> }
      <footer>
        if id is some(place) {
          <button type="button" class="ghost danger" on.click={editor.remove_place(place)}>
            "Remove"
          </button>
        }
        <button type="button" on.click={editor.close()}>"Cancel"</button>
        <button class="primary">"Save"</button>
      </footer>
    </form>
  </FormDialog>
}
