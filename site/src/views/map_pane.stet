// The canvas, and the controls that lie over it.
import browser
import icons { Icon }
import extra/gestures
import ../state/atlas { View }
import ../state/editor
import ../state/hover
import ../state/notebook
import ../state/pointer
import ../state/stage
import ./map_menu { MapMenu }
import ./toolbar { Toolbar }

fn steer_by_key(event: KeyEvent) {
  stage.steer(gestures.key(event, stage.size.x, stage.size.y) else return)
  event.prevent_default()
}

pub view MapPane() {
  <section class="map-pane" aria-label="Map">
    <canvas
      id="map"
      class.pointing={hover.clickable is not none}
      class.drawing={editor.tool.needs_sketch}
      role="img"
      aria-label="The map. The lists beside it have its journeys, places, links and lines."
      tabindex="0"
      on.mount={stage.measure(element)}
      on.pointerdown={pointer.press(event)}
      on.pointermove={pointer.move(event)}
      on.pointerup={pointer.lift(event)}
      on.pointercancel={pointer.cancel(event)}
      on.pointerleave={hover.point_at_marker(none)}
      // A tap may open a form, and the click that the browser makes of it would land on that.
      on.touchend.prevent={}
      on.wheel={pointer.turn_wheel(event)}
      on.keydown={steer_by_key(event)}
    ></canvas>
    <div class="over top">
      <div class="tray views" role="group" aria-label="View">
        for it in View.all {
          <button aria-pressed={atlas.shown == it} on.click={atlas.show(it)}>{it.label}</button>
        }
      </div>
      <div class="tray">
        <button
          class="icon"
          aria-label="Undo"
          data-tip="Undo"
          disabled={not notebook.can_undo}
          on.click={notebook.step_back()}
        >
          <Icon name={icons.undo_2}/>
        </button>
        <button
          class="icon"
          aria-label="Redo"
          data-tip="Redo"
          disabled={not notebook.can_redo}
          on.click={notebook.step_forward()}
        >
          <Icon name={icons.redo_2}/>
        </button>
        <button
          class="icon"
          aria-label="Fit the map"
          data-tip="Fit the map"
          disabled={stage.steered is none}
          on.click={stage.refit()}
        >
          <Icon name={icons.scan}/>
        </button>
        <MapMenu/>
      </div>
    </div>
    <div class="over bottom"><Toolbar/></div>
  </section>
}
