import widgets/dialog { Dialog }
import widgets/shortcuts
import ../state/commands
import ../state/editor

pub view Help() {
  <Dialog class="help" aria-label="How to read the map" on.close={editor.close()}>
    <header class="row">
      <h2>"How to read the map"</h2>
      <button class="end" on.click={editor.close()}>"Close"</button>
    </header>
    <p>
      <b>"Sketch"</b>
      " is the town as it's drawn. Put down places, and link them with the minutes that you spend walking (dots), on a bus (a line) or on a train (a track)."
    </p>
    <p>
      <b>"Lines"</b>
      " are buses and trains with several stops. You wait once to board, which is the hatched part of a journey's bar. Switch one off in the Lines tab to see what it would cost you."
    </p>
    <p>
      <b>"Time"</b>
      " stretches the sketch until each distance is near its quickest journey's time. No flat map can match them all. Give a place a tug, and it springs back."
    </p>
    <p>
      <b>"Rings"</b>
      " is exact, for journeys from the place that you click. Whatever can't be reached floats offshore."
    </p>
    <p>
      "Drag the ground to look around, and scroll or pinch to zoom. Your map is kept in this browser, and is sent nowhere."
    </p>
    <shortcuts.Sheet class="keys" commands={commands.all}/>
  </Dialog>
}
