// The keyboard's shortcuts.
import widgets/shortcuts { Command, Listener }
import ./atlas { View }
import ./editor { Tool }
import ./notebook
import ./pointer
import ./stage

pub type Wish = show(View) | take_up(Tool) | toggle_boots | fit | undo | redo | back_out | help

pub live all: List<Command<Wish>> = View.all.map(it => Command {
  id: Wish.show(it),
  label: "{it.label} view",
  keys: it.shortcut,
})
  + Tool.all.map(it => Command {
    id: Wish.take_up(it),
    label: "{it.label} tool",
    keys: it.shortcut,
  })
  + others

const others: List<Command<Wish>> = [
  Command { id: :toggle_boots, label: "Boots on or off", keys: "w" },
  Command { id: :fit, label: "Fit the map", keys: "f" },
  Command { id: :undo, label: "Undo", keys: "mod+z" },
  Command { id: :redo, label: "Redo", keys: "mod+shift+z" },
  Command { id: :back_out, label: "Back out", keys: "escape" },
  Command { id: :help, label: "Help", keys: "?" },
]

var listener = Listener()

pub fn press(event: KeyEvent) {
  match @listener.press(event, @all) else return {
    :show(wanted) => atlas.show(wanted)
    :take_up(tool) => editor.take_up(tool)
    :toggle_boots => if atlas.has_boots { atlas.wear_boots(not atlas.wears_boots) }
    :fit => stage.refit()
    :undo => notebook.step_back()
    :redo => notebook.step_forward()
    :back_out => back_out()
    :help => editor.open(:help)
  }
}

// Each press leaves one thing: a drag, then a tool, and then the rings.
fn back_out() {
  if pointer.is_down {
    pointer.let_go()
  } else if editor.tool != :explore {
    editor.take_up(:explore)
  } else if atlas.shown == :rings {
    atlas.show(:time)
  }
}
