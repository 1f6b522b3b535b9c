import widgets/tooltips { Tooltips }
import ./views/map_pane { MapPane }

view Page() {
  <main class="light">
    <header class="masthead">
      <h1>"The Seven League Map"</h1>
      <p>"Your town, measured in minutes."</p>
    </header>
    <MapPane/>
    <Tooltips/>
  </main>
}
