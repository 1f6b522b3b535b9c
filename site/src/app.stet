import widgets/dialog { ConfirmDialog }
import widgets/tooltips { Tooltips }
import ./paint/easel { CanvasEasel, Easel }
import ./rules/sample { sample }
import ./rules/town { Town }
import ./state/commands
import ./state/documents
import ./state/editor
import ./state/notebook
import ./views/boots_card { BootsCard }
import ./views/help { Help }
import ./views/line_form { LineForm }
import ./views/link_form { LinkForm }
import ./views/map_pane { MapPane }
import ./views/messages { Messages }
import ./views/place_form { PlaceForm }
import ./views/sidebar { Sidebar }

with Easel = CanvasEasel {}

view Page() {
  <main class="light" on.keydown={commands.press(event)}>
    <header class="masthead">
      <h1>"The Seven League Map"</h1>
      if notebook.town.places == sample.places {
        <p>
          "A town, measured in minutes. "
          <button class="link" on.click={documents.start_over(Town())}>"Map your own"</button>
        </p>
      } else {
        <p>"Your town, measured in minutes."</p>
      }
    </header>
    <MapPane/>
    <Sidebar/>
    <BootsCard/>
    match editor.form {
      some(:place(id, draft)) => <PlaceForm key={id else -1} id={id} start={draft}/>
      some(:link(at, draft)) => <LinkForm key={at else -1} at={at} start={draft}/>
      some(:line(at, draft)) => <LineForm key={at else -1} at={at} start={draft}/>
      some(:help) => <Help/>
      none => {}
    }
    <ConfirmDialog/>
    <Messages/>
    <Tooltips/>
  </main>
}
