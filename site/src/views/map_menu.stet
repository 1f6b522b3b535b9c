import browser
import icons { Icon }
import widgets/menus { Menu, MenuItem }
import ../rules/sample { sample }
import ../rules/town { Town }
import ../state/documents
import ../state/editor
import ../state/notebook

action choose_file() {
  skip if running

  await document.element("input#map-file").click()
}

pub view MapMenu() {
  // A new key replaces the field, so that the same file can be chosen again.
  var files_chosen = 0

  <Menu class="icon" aria-label="More" data-tip="More">
    view label() { <Icon name={icons.menu}/> }
    <MenuItem on.click={documents.start_over(Town())}>"Start a blank map"</MenuItem>
    <MenuItem on.click={documents.start_over(sample)}>"Show the sample town"</MenuItem>
    <MenuItem on.click={documents.save_file()}>"Save to a file"</MenuItem>
    <MenuItem on.click={choose_file()}>"Open a file…"</MenuItem>
    <MenuItem on.click={documents.save_picture()}>"Save as a picture"</MenuItem>
    <UnreadableItems/>
    <MenuItem on.click={editor.open(:help)}>"Help"</MenuItem>
  </Menu>
  <input
    type="file"
    id="map-file"
    class="sr-only"
    tabindex="-1"
    aria-label="Map file"
    accept=".json"
    key={@files_chosen}
    on.change={
      for file in event.files { documents.open_file(file) }
      @files_chosen += 1
    }
  />
}

// This appears each time that the menu opens, and so has what the browser keeps just then.
view UnreadableItems() {
  var texts = notebook.unreadable_saves()

  for at, text in @texts key at {
    <MenuItem on.click={documents.save_unreadable(text)}>
      if @texts.size == 1 { "Save the unreadable map" } else { "Save unreadable map {at + 1}" }
    </MenuItem>
  }
}
