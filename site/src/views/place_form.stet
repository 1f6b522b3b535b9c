import unicode
import ../rules/name { Name }
import ../rules/refusal { explain }
import ../rules/town { Place, Spot, Symbol }
import ../state/editor
import ../state/notebook
import ./badges { SymbolIcon }
import ./form_dialog { FormDialog }

// Adds a place at `spot`, or changes the one that's there.
pub view PlaceForm(spot: Spot, existing: Place? = none) {
  var typed: Text = existing?.name else ""
  var symbol = existing?.symbol else Symbol.house
  var problem = ""
  live title = if existing is none { "Add a place" } else { "Change this place" }

  fn save() {
    name = Name.of(unicode.trim(@typed)) else {
      @problem = "Give it a name of 1 to 28 letters."
      return
    }

    notebook.change(it => {
      if existing is some(place) {
        it.change_place(Place { ..place, name, symbol: @symbol })
      } else {
        _ = it.add_place(name, @symbol, spot)
      }
    }) catch refusal {
      @problem = explain(refusal)
      return
    }

    editor.close()
  }

  <FormDialog aria-label={@title} differs={@symbol != (existing?.symbol else Symbol.house)}>
    <form on.submit={save()}>
      <h2>{@title}</h2>
      <label>"Name" <input autofocus autocomplete="off" value={edit @typed}/></label>
      <fieldset class="choices">
        <legend>"Symbol"</legend>
        for it in Symbol.all {
          <button type="button" aria-pressed={@symbol == it} on.click={@symbol = it}>
            <SymbolIcon symbol={it}/>{it.label}
          </button>
        }
      </fieldset>
      if not @problem.is_empty() { <p class="danger" role="alert">{@problem}</p> }
      <footer>
        if existing is some(place) {
          <button type="button" class="ghost danger" on.click={remove(place)}>"Remove"</button>
        }
        <button type="button" on.click={editor.close()}>"Cancel"</button>
        <button class="primary">"Save"</button>
      </footer>
    </form>
  </FormDialog>
}

fn remove(place: Place) {
  notebook.change(it => it.remove_place(place.id))
  editor.close()
}
