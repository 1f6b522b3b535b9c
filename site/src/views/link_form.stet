import ../rules/link { Mode, PlaceId }
import ../rules/link_draft { LinkDraft }
import ../rules/refusal { Refusal }
import ../state/atlas
import ../state/editor
import ../state/notebook
import ./badges { ModeIcon }
import ./form_dialog { FormDialog }

// Adds a link, or changes the one that's `at` this position in the town's list.
pub view LinkForm(at: Size?, start: LinkDraft) {
  var draft = start
  var refusal: Refusal? = none

  // Stet empties a field that it can't read if a click writes to the draft, even the same mode.
  fn choose(mode: Mode) {
    if mode != @draft.mode { @draft.mode = mode }
  }

  <FormDialog
    noun="link"
    is_new={at is none}
    differs={@draft != start}
    refusal={@refusal}
    on.save={editor.save_link(at, @draft) catch why { @refusal = why }}
    on.remove={editor.remove_link(at else return)}
  >
    <div class="ends">
      <PlaceField label="Between" id={edit @draft.from}/>
      <PlaceField label="And" id={edit @draft.to}/>
    </div>
    <fieldset class="choices">
      <legend>"By"</legend>
      for it in Mode.all {
        <button type="button" aria-pressed={@draft.mode == it} on.click={choose(it)}>
          <ModeIcon mode={it}/>{it.label}
        </button>
      }
    </fieldset>
    if @draft.mode != :boots {
      <label>
        "Minutes"
        <input autofocus autocomplete="off" inputmode="numeric" value={edit @draft.minutes}/>
      </label>
    }
    <p class="muted">
      if @draft.mode == :boots {
        "Boots always take one minute."
      } else {
        "Count the wait too. It takes the same time both ways."
      }
      if @draft.from != @draft.to and atlas.times.minutes(@draft.from, @draft.to) is some(minutes) {
        " The quickest journey now takes {minutes} min."
      }
    </p>
  </FormDialog>
}

view PlaceField(label: Str, edit id: PlaceId) {
  <label>
    {label}
    <select value={edit @id}>
      for place in notebook.town.places { <option value={place.id}>{place.name}</option> }
    </select>
  </label>
}
