// Whole maps: starting one, and moving one to or from a file.
import browser
import json
import widgets/dialog
import widgets/toasts
import ../rules/sample { sample }
import ../rules/town { Town }
import ./atlas
import ./editor
import ./notebook

// The fullest town that the rules allow is far smaller than this.
const max_file_bytes = 2_000_000

pub action start_over(town: Town) {
  skip if running

  has_work = notebook.town != sample and notebook.town != Town() and notebook.town != town
  detail = "Undo can bring it back until you close or reload this page, or change the map in another tab. To keep it, save it to a file first."
  if has_work and not await dialog.confirm("Replace your map?", detail: detail, accept: "Replace") {
    return
  }

  notebook.replace_with(town)
  is_blank = town.places.is_empty()
  atlas.start_over(if is_blank { :sketch } else { :time })
  editor.take_up(if is_blank { :place } else { :explore })
}

pub action open_file(file: File) {
  queue if running

  text = if Files.size(file) <= max_file_bytes { await Files.read_text(file) } else { none }
  match json.try_decode<Town>(text else "") {
    some(opened) => start_over(opened)
    none => toasts.show("That file isn't a map that this page can read.", kind: :error)
  }
}

pub fn save_file() {
  Files.download(File([json.encode(notebook.town)], "seven-league-map.json"))
}

pub fn save_unreadable(text: Str) {
  Files.download(File([text], "seven-league-map-unreadable.txt"))
}

task report_unreadable {
  run while notebook.is_unreadable

  offer_unreadable(notebook.unreadable_save() else return)
}

// This is an action so that the message stays when the map is changed.
action offer_unreadable(text: Text) {
  overlap if running

  message = "Your saved map couldn't be read, so this is the sample town."
  if await toasts.show_with_button(message, "Save it to a file", kind: :error, duration: 0s) {
    save_unreadable(text)
  }
}

pub action save_picture() {
  skip if running

  match await document.element("canvas#map").blob("image/png") {
    some(picture) => Files.download(File([picture], "seven-league-map.png"))
    none => toasts.show("This browser couldn't make the picture.", kind: :error)
  }
}
