// Four lists, which between them say all that the map does, and can change it without a pointer.
import widgets/tabs { Panel, Tabs }
import ../state/atlas
import ./journey_list { JourneyList }
import ./line_list { LineList }
import ./link_table { LinkTable }
import ./place_list { PlaceList }

table Listing | label: Str {
  journeys    | "Journeys"
  places      | "Places"
  links       | "Links"
  lines       | "Lines"
}

pub view Sidebar() {
  var listing = Listing.journeys

  <aside>
    <Tabs
      id="lists"
      class="tabs"
      aria-label="Lists"
      items={Listing.all}
      selected={@listing}
      on.select={@listing = value}
    >
      view label(it) { {it.label} }
    </Tabs>
    <Panel id="lists" class="panel">
      match @listing {
        :journeys => if atlas.origin is some(origin) {
          <JourneyList origin={origin}/>
        } else {
          <p class="empty">"Journeys will be listed here once your map has some places."</p>
        }
        :places => <PlaceList/>
        :links => <LinkTable/>
        :lines => <LineList/>
      }
    </Panel>
  </aside>
}
