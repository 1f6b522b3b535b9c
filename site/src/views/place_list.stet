import icons { Icon }
import ../map/island { vacant_spot }
import ../state/editor
import ../state/notebook
import ./badges { SymbolIcon }

pub view PlaceList() {
  <button on.click={editor.start_place(vacant_spot(notebook.town))}>
    <Icon name={icons.plus}/>"Add a place"
  </button>
  if notebook.town.places.is_empty() {
    <p class="empty">"There are no places yet. Start with your home."</p>
  }
  <ul tabindex="-1">
    for place in notebook.town.places {
      links = notebook.town.links.count(link => link.from == place.id or link.to == place.id)
      lines = notebook.town.lines.count(line => line.stops.has(place.id))
      <li>
        <SymbolIcon symbol={place.symbol}/>
        <b>"{place.name} "</b>
        <small class="muted">
          {links.with_noun("link", "links")}
          if not notebook.town.lines.is_empty() { ", {lines.with_noun("line", "lines")}" }
        </small>
        <button
          class="ghost icon small"
          aria-label="Change {place.name}"
          on.click={editor.open_place(place.id)}
        >
          <Icon name={icons.pencil}/>
        </button>
      </li>
    }
  </ul>
}
