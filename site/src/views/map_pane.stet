// The canvas, and the controls that lie over it.
import browser
import ../state/atlas { View }
import ../state/stage

pub view MapPane() {
  <section class="map-pane" aria-label="Map">
    <canvas id="map" role="img" aria-label="The town" on.mount={stage.measure(element)}></canvas>
    <div class="over top">
      <div class="tray views" role="group" aria-label="View">
        for it in View.all {
          <button aria-pressed={atlas.shown == it} on.click={atlas.show(it)}>{it.label}</button>
        }
      </div>
    </div>
  </section>
}
