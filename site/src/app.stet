import widgets/tooltips { Tooltips }
import ./views/map_pane { MapPane }
import ./views/sidebar { Sidebar }

view Page() {
  <main class="light">
    <header class="masthead">
      <h1>"The Seven League Map"</h1>
      <p>"Your town, measured in minutes."</p>
    </header>
    <MapPane/>
    <Sidebar/>
    <Tooltips/>
  </main>
}
