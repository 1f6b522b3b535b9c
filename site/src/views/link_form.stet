import ../rules/link { Link, Minutes, Mode, PlaceId, stride_minutes }
import ../rules/refusal { explain }
import ../state/atlas
import ../state/editor { LinkDraft }
import ../state/notebook
import ./badges { ModeIcon }
import ./form_dialog { FormDialog }

pub view LinkForm(draft: LinkDraft) {
  var from = draft.from
  var to = draft.to
  var mode = draft.mode
  var typed: Minutes? = draft.minutes
  var problem = ""
  live title = if draft.at is none { "Add a link" } else { "Change this link" }
  live entered: Minutes? = if @mode == :boots { stride_minutes } else { @typed }

  fn save() {
    minutes = @entered else {
      @problem = "Say how many minutes it takes."
      return
    }

    editor.save_link(draft.at, Link(@from, @to, @mode, minutes)) catch refusal {
      @problem = explain(refusal)
    }
  }

  <FormDialog aria-label={@title} differs={@mode != draft.mode}>
    <form on.submit={save()}>
      <h2>{@title}</h2>
      <div class="ends">
        <PlaceField label="Between" id={edit @from}/>
        <PlaceField label="And" id={edit @to}/>
      </div>
      <fieldset class="choices">
        <legend>"By"</legend>
        for it in Mode.all {
          <button type="button" aria-pressed={@mode == it} on.click={@mode = it}>
            <ModeIcon mode={it}/>{it.label}
          </button>
        }
      </fieldset>
      if @mode != :boots {
        <label>
          "Minutes" <input autofocus autocomplete="off" inputmode="numeric" value={edit @typed}/>
        </label>
      }
      <p class="muted">
        if @mode == :boots {
          "Boots always take one minute."
        } else {
          "Count the wait too. It takes the same time both ways."
        }
        if @from != @to and atlas.times.minutes(@from, @to) is some(minutes) {
          " The quickest journey now takes {minutes} min."
        }
      </p>
      if not @problem.is_empty() { <p class="danger" role="alert">{@problem}</p> }
      <footer>
        if draft.at is some(at) {
          <button type="button" class="ghost danger" on.click={editor.remove_link(at)}>
            "Remove"
          </button>
        }
        <button type="button" on.click={editor.close()}>"Cancel"</button>
        <button class="primary">"Save"</button>
      </footer>
    </form>
  </FormDialog>
}

view PlaceField(label: Str, edit id: PlaceId) {
  <label>
    {label}
    <select value={edit @id}>
      for place in notebook.town.places { <option value={place.id}>{place.name}</option> }
    </select>
  </label>
}
