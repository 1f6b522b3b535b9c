import fields
import icons { Icon }
import extra/data_table { column }
import ../rules/link { Mode }
import ../state/editor
import ../state/notebook { name_of }
import ./badges { ModeIcon }

pub data LinkRow { at: Size, mode: Mode, ends: Text, minutes: Int }
pub LinkRow is fields.Fields

fn row_at(at: Size) -> LinkRow {
  it = notebook.town.links[at]
  LinkRow { at, mode: it.mode, ends: "{name_of(it.from)} – {name_of(it.to)}", minutes: it.minutes }
}

pub view LinkTable() {
  live rows = List.filled_by(notebook.town.links.size, at => row_at(at))
  live columns = [
    column("mode", "By", width: 48),
    column("ends", "Between"),
    column("minutes", "Min", width: 52, numeric: true),
  ]
  live table = data_table.table(@rows, row => "{row.at}", @columns, is_paged: false)

  <button disabled={notebook.town.places.size < 2} on.click={editor.start_link()}>
    <Icon name={icons.plus}/>"Add a link"
  </button>
  <data_table.Table
    class="links"
    table={@table}
    label="All links"
    cards={false}
    empty="There are no links yet. A link needs two places."
  >
    view cell(row, field) {
      match field {
        "mode" => {
          <ModeIcon mode={row.mode}/><span class="sr-only">{row.mode.label}</span>
        }
        "ends" => <button class="plain row-link" on.click={editor.open_link(row.at)}>
          {row.ends}
        </button>
        else => "{row.minutes}"
      }
    }
  </data_table.Table>
}
