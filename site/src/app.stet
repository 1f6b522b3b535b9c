import widgets/toasts { ToastList }
import widgets/tooltips { Tooltips }
import ./state/editor
import ./views/boots_card { BootsCard }
import ./views/link_form { LinkForm }
import ./views/map_pane { MapPane }
import ./views/place_form { PlaceForm }
import ./views/sidebar { Sidebar }

view Page() {
  <main class="light">
    <header class="masthead">
      <h1>"The Seven League Map"</h1>
      <p>"Your town, measured in minutes."</p>
    </header>
    <MapPane/>
    <Sidebar/>
    <BootsCard/>
    match editor.form {
      some(:new_place(spot)) => <PlaceForm spot={spot}/>
      some(:place(place)) => <PlaceForm key={place.id} spot={place.spot} existing={place}/>
      some(:link(draft)) => <LinkForm key={draft.at else -1} draft={draft}/>
      none => {}
    }
    <ToastList/>
    <Tooltips/>
  </main>
}
