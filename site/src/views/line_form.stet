import icons { Icon }
import ../rules/line { Vehicle }
import ../rules/line_draft { LineDraft }
import ../rules/refusal { Refusal }
import ../state/editor
import ../state/notebook
import ./badges { ModeIcon }
import ./form_dialog { FormDialog }

const vehicles: List<Vehicle> = [:bus, :train]

// Adds a line, or changes the one that's `at` this position in the town's list.
pub view LineForm(at: Size?, start: LineDraft) {
  var draft = start
  var refusal: Refusal? = none

  fn insert_stop(position: Size) {
    @draft.insert_stop(position, notebook.town) catch why {
      @refusal = why
      return
    }

    @refusal = none
    Window.focus("stop-{position}")
  }

  fn remove_stop(position: Size) {
    @draft.remove_stop(position)
    @refusal = none
    Window.focus("stop-{min(position, @draft.stops.size - 1)}")
  }

  <FormDialog
    class="line-form"
    noun="line"
    is_new={at is none}
    differs={@draft != start}
    refusal={@refusal}
    on.save={editor.save_line(at, @draft) catch why { @refusal = why }}
    on.remove={editor.remove_line(at else return)}
  >
    <div class="fields">
      <div class="pair">
        <label>"Name" <input autofocus autocomplete="off" value={edit @draft.name}/></label>
        <label>"Color" <input type="color" value={edit @draft.color}/></label>
      </div>
      <div class="pair">
        <fieldset class="choices">
          <legend>"By"</legend>
          for it in vehicles {
            <button type="button" aria-pressed={@draft.mode == it} on.click={@draft.mode = it}>
              <ModeIcon mode={it}/>{it.label}
            </button>
          }
        </fieldset>
        <label>
          "Wait (min)" <input autocomplete="off" inputmode="numeric" value={edit @draft.wait}/>
        </label>
      </div>
      <p class="muted">"It runs both ways, and you wait each time that you board."</p>
      <fieldset class="stops">
        <legend>"Stops, in order"</legend>
        for position, _ in @draft.stops key position {
          number = position + 1
          <div class="hop">
            if position > 0 {
              <input
                aria-label="Minutes from stop {position} to stop {number}"
                autocomplete="off"
                inputmode="numeric"
                value={edit @draft.hops[position - 1]}
              />
              "min"
            }
            <InsertButton
              label="Insert a stop before stop {number}"
              on.press={insert_stop(position)}
            />
          </div>
          <div class="stop">
            <span aria-hidden="true">"{number}"</span>
            <select
              id="stop-{position}"
              aria-label="Stop {number}"
              value={edit @draft.stops[position]}
            >
              for place in notebook.town.places { <option value={place.id}>{place.name}</option> }
            </select>
            <button
              type="button"
              class="ghost icon small"
              aria-label="Remove stop {number}"
              disabled={@draft.stops.size == 1}
              on.click={remove_stop(position)}
            >
              <Icon name={icons.x}/>
            </button>
          </div>
        }
        <div class="hop">
          <InsertButton label="Insert a stop at the end" on.press={insert_stop(@draft.stops.size)}/>
        </div>
      </fieldset>
    </div>
  </FormDialog>
}

view InsertButton(label: Str, on.press) {
  <button type="button" class="ghost small insert" aria-label={label} on.click={on.press()}>
    <Icon name={icons.plus}/>"Insert a stop"
  </button>
}
