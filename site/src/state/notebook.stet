// Holds the town, saves it in the browser, and remembers its earlier versions.
import json
import storage
import extra/undo
import widgets/toasts
import ../rules/link { PlaceId }
import ../rules/sample { sample }
import ../rules/town { Town }

live saved = storage.slot("town", sample, on.outside_change: take_outside_change())
var history = new_history()

// Counts the times that the town has been swapped for another version. Anything that's half done
// has to be dropped then, since it may be about a place or a link that has gone.
pub var swaps = 0

// Whether the latest of those versions came from another tab.
pub var is_from_outside = false

// The town as it would be if the drag that's going on ended now.
var draft: Town? = none

pub live town = @draft else @saved.value
pub live can_undo = @history.can_undo()
pub live can_redo = @history.can_redo()

// The page promises that Undo brings back a replaced map, so no step is ever forgotten.
fn new_history() -> undo.History<Town> { undo.History<Town>.new(max_steps: Size.largest()) }

pub live is_unreadable = @saved.is_unreadable

// The saved text, if it isn't a town. It's read afresh, since this tab may have slept.
pub fn unreadable_save() -> Text? {
  text = try Storage.get(:local, "town")
  if json.try_decode<Town>(text) is none { text } else { none }
}

// Every unreadable text that the browser has, oldest first. Before the slot saves over one, it
// copies that to "town.unread", or if that's taken to "town.unread.2", and so on.
pub fn unreadable_saves() -> List<Text> {
  keys = Storage.keys(:local).filter(key => key.starts_with("town.unread"))
  var texts = keys.sorted_by(key => key.size).filter_map(key => Storage.get(:local, key))
  if unreadable_save() is some(text) and not texts.has(text) { texts.push(text) }
  texts
}

// Makes one step that can be undone. If the change is refused, none of it is kept. Returns false if
// it was dropped because another tab had changed the map.
pub fn change<E>(make_change: fn(edit Town) fails E) -> ignorable Bool fails E {
  var changed = copy @saved.value
  make_change(edit changed)
  keep(changed)
}

// Shows a change in place of the last one that was previewed, without saving it.
pub fn preview<E>(make_change: fn(edit Town) fails E) fails E {
  var changed = copy @saved.value
  make_change(edit changed)
  @draft = changed
}

// Shows a change on top of those that have been previewed.
pub fn extend_preview(make_change: fn(edit Town)) {
  var changed = copy @town
  make_change(edit changed)
  @draft = changed
}

pub fn keep_preview() { keep(@draft.take() else return) }

pub fn drop_preview() { @draft = none }

fn keep(changed: Town) -> ignorable Bool {
  drop_preview()
  if changed == @saved.value { return true }
  @history.record(@saved.value)
  save(changed)
}

// A tab that was frozen hasn't heard what other tabs saved meanwhile. Its version would erase their
// work, and its change may be about a link that has moved in the list, so that's dropped.
fn save(version: Town) -> ignorable Bool {
  seen = copy @saved.value
  @saved.read_again()
  if @saved.value != seen {
    toasts.show("The map was changed in another tab, so this change wasn't made.", kind: :warning)
    return false
  }

  @saved.set(version)
  true
}

pub fn replace_with(other: Town) {
  keep(other)
  note_swap()
}

pub fn step_back() {
  var version = copy @saved.value
  if @history.undo(edit version) { save(version) }
  note_swap()
}

pub fn step_forward() {
  var version = copy @saved.value
  if @history.redo(edit version) { save(version) }
  note_swap()
}

// After this, Undo would erase what the other tab did.
fn take_outside_change() {
  @history.clear()
  note_swap(is_from_outside: true)
}

fn note_swap(is_from_outside: Bool = false) {
  drop_preview()
  @is_from_outside = is_from_outside
  @swaps += 1
}

// The same id, unless its place has gone from the town.
pub fn present(id: PlaceId?) -> PlaceId? {
  if @town.has(try id) { id } else { none }
}

pub fn name_of(id: PlaceId) -> Text { @town.place(id)?.name else "" }

test "Undo reaches the first version, however many came after it" (later: u16) {
  var versions = new_history(), version = Town()
  versions.record(sample)
  for _ in 0..later { versions.record(version) }
  while versions.can_undo() { versions.undo(edit version) }
  expect version == sample
}
