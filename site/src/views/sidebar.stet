import ../state/atlas
import ./journey_list { JourneyList }

pub view Sidebar() {
  <aside class="stack">
    if atlas.origin is some(origin) {
      <JourneyList origin={origin}/>
    } else {
      <p class="empty">"Journeys will be listed here once your map has some places."</p>
    }
  </aside>
}
