import ../rules/link { PlaceId }
import ../rules/place_draft { PlaceDraft }
import ../rules/refusal { Refusal }
import ../rules/town { Symbol }
import ../state/editor
import ./badges { SymbolIcon }
import ./form_dialog { FormDialog }

// Adds a place, or changes the one that has this `id`.
pub view PlaceForm(id: PlaceId?, start: PlaceDraft) {
  var draft = start
  var refusal: Refusal? = none

  <FormDialog
    noun="place"
    is_new={id is none}
    differs={@draft != start}
    refusal={@refusal}
    on.save={editor.save_place(id, @draft) catch why { @refusal = why }}
    on.remove={editor.remove_place(id else return)}
  >
    <label>"Name" <input autofocus autocomplete="off" value={edit @draft.name}/></label>
    <fieldset class="choices">
      <legend>"Symbol"</legend>
      for it in Symbol.all {
        <button type="button" aria-pressed={@draft.symbol == it} on.click={@draft.symbol = it}>
          <SymbolIcon symbol={it}/>{it.label}
        </button>
      }
    </fieldset>
  </FormDialog>
}
