// Changes a town through the page, and compares the list and the map with a plain model.
import random
import test_tabs { BrowserTab, css, role }
import ../paint/easel { Easel, FakeEasel, read_map }
import ../rules/link { Mode }
import ../rules/name { Name }
import ../testing/driver { fill_in_line, open_map, saved, settle, trips }
import ../testing/radii { expect_true_radii }
import ../testing/towns { scattered_town }

with test_tabs, Easel = FakeEasel {}

const names: List<Name> = ["Ash", "Birch", "Cedar", "Damson", "Elm"]

data Entry { from: Int, to: Int, mode: Mode, minutes: Int }
data Service { name: Text, wait: Int, stops: List<Int>, hops: List<Int>, is_running: Bool = true }

data Model {
  entries: List<Entry> = [],
  services: List<Service> = [],
  wears_boots: Bool = true,
  center: Int = 0,
}

// Each place that someone who boards here can get off at, and how long that takes with the wait.
fn Service.rides_from(self, here: Int) -> List<(Int, Int)> {
  var rides = List<(Int, Int)>()
  for (stops, hops) in [(@stops, @hops), (@stops.reversed(), @hops.reversed())] {
    var minutes = @wait
    for at in (stops.find(here) else break)..hops.size {
      minutes += hops[at]
      rides.push((stops[at + 1], minutes))
    }
  }

  rides
}

// Tries every route that doesn't go back to a place that it has `passed`.
fn Model.minutes(self, from: Int, to: Int, passed: [Int] = []) -> Int? {
  if from == to { return 0 }
  var sums = List<Int>()
  for entry in @entries.filter(it => @wears_boots or it.mode != :boots) {
    for (here, next) in [(entry.from, entry.to), (entry.to, entry.from)] {
      if here != from or passed.has(next) { continue }
      if @minutes(next, to, passed: passed + [from]) is some(rest) {
        sums.push(entry.minutes + rest)
      }
    }
  }

  for service in @services.filter(it => it.is_running) {
    for (next, minutes) in service.rides_from(from) {
      if passed.has(next) { continue }
      if @minutes(next, to, passed: passed + [from]) is some(rest) { sums.push(minutes + rest) }
    }
  }

  sums.min()
}

type Step = add | change | remove | switch_boots | move_center

// Links are added more often than they're removed, so that the town joins up.
const steps: List<Step> = [:add, :add, :add, :change, :remove, :switch_boots, :move_center]

fn save_entry(tab: BrowserTab, entry: Entry) -> Entry {
  tab.type(role(:field, "Between"), names[entry.from])
  tab.type("And", names[entry.to])
  tab.click(css("dialog button", text: "Walk"))
  tab.type("Minutes", "{entry.minutes}")
  tab.click(css("dialog button", text: entry.mode.label))
  tab.click("Save")
  Entry { ..entry, minutes: if entry.mode == :boots { 1 } else { entry.minutes } }
}

fn Entry.is_same_link(self, other: Entry) -> Bool {
  @mode == other.mode and [@from, @to].sorted() == [other.from, other.to].sorted()
}

// Boots can't be added twice, and no link can be changed into one that's in another row.
fn Model.would_refuse(self, entry: Entry, row: Int?) -> Bool {
  if row is none and entry.mode != :boots { return false }
  for at, it in @entries {
    if at != row and it.is_same_link(entry) { return true }
  }

  false
}

// Slower minutes for a link that's already there are dropped if they'd make any journey longer.
fn Model.add(edit self, entry: Entry) {
  row = @entries.find_where(it => it.is_same_link(entry)) else return @entries.push(entry)
  var retimed = copy self
  retimed.entries[row].minutes = entry.minutes
  for wears_boots in [false, true] {
    (before, after) = (Model { ..self, wears_boots }, Model { ..retimed, wears_boots })
    for from in 0..names.size {
      for to in 0..from {
        if before.minutes(from, to) is some(earlier)
            and after.minutes(from, to) is some(later)
            and later > earlier {
          return
        }
      }
    }
  }

  self = retimed
}

// Takes a step on the page and in the model. Returns false if there's nothing to take it on.
fn Model.follow(edit self, tab: BrowserTab, step: Step, entry: Entry, row: Int) -> Bool {
  tab.click(role(:tab, if step == :move_center { "Journeys" } else { "Links" }))
  if step is :change | :remove {
    if @entries.is_empty() { return false }
    tab.click(css("tbody tr:nth-child({row + 1} of :has(button)) button"))
  }

  if step == :add { tab.click("Add a link") }
  if step is :add | :change and @would_refuse(entry, if step == :add { none } else { row }) {
    _ = save_entry(tab, entry)
    tab.click("Cancel")
    return true
  }

  match step {
    :add => @add(save_entry(tab, entry))
    :change => @entries[row] = save_entry(tab, entry)
    :remove => {
      tab.click("Remove")
      _ = @entries.remove(row)
    }
    :switch_boots => {
      if not @entries.any(it => it.mode == :boots) { return false }
      tab.click("Wear the boots")
      @wears_boots = not @wears_boots
    }
    :move_center => {
      tab.type("Starting from", names[entry.to])
      @center = entry.to
    }
  }

  if step is :add | :change and entry.mode == :boots { @wears_boots = true }
  true
}

fn Model.expect_shown(self, tab: BrowserTab) {
  tab.click(role(:tab, "Journeys"))
  settle()
  (listed, seen) = (trips(tab), read_map())
  expect saved(tab).links
      .map(it => Entry { from: it.from, to: it.to, mode: it.mode, minutes: it.minutes })
    == @entries
  expect listed.size == names.size - 1 and seen.places()[@center] == names[@center]
  for id, name in names {
    if id == @center { continue }
    (minutes, real) =
      (@minutes(@center, id), Model { ..self, wears_boots: false }.minutes(@center, id))
    note = minutes.map(it => Text("{it} min")) else "no way there"
    saving: Text = if real is some(before) and real != minutes { "was {before} " } else { "" }
    running = @services.map(it => Service { ..it, is_running: true })
    usual = Model { ..self, services: running }.minutes(@center, id)
    delay: Text = if (minutes, usual) is (some(now), some(before)) and now != before {
      " +{now - before}"
    } else {
      ""
    }

    expect listed.has("{name} {saving}{note}{delay}") and seen.places()[id] == "{name} {note}"
  }

  if listed.any(trip => trip.contains(" min")) { expect_true_radii(tab) }
}

fn Model.group(self, from: Int) -> List<Text> {
  names
    .filter(name => names.find(name) is some(to) and @minutes(from, to) is not none)
    .map(name => Text(name))
}

fn Model.expect_mainland(self, tab: BrowserTab) {
  var ashore = @group(@center)
  if ashore.size == 1 {
    ashore = @group(0)
    for id in 1..names.size {
      if @group(id).size > ashore.size { ashore = @group(id) }
    }
  }

  tab.click("Time")
  expect names_noted("") == ashore and names_noted("cut off").size == names.size - ashore.size
  tab.click("Rings")
}

test "the list, the rings and Time's mainland agree with a plain model after every change" {
  set_time_limit(4m)
  var model = Model {}, taken = Set<Step>(), rng = random.new(each(1, 2, 3))
  tab = open_map(town: scattered_town(edit rng, names, 600, 600), has_motion: false)
  tab.click("Rings")
  while taken.size < Step.all.size or model.entries.size < 6 {
    from = rng.below(names.size)
    to = (from + 1 + rng.below(names.size - 1)) % names.size
    entry = Entry { from, to, mode: Mode.all[rng.below(Mode.all.size)], minutes: 1 + rng.below(90) }
    (step, row) = (steps[rng.below(steps.size)], rng.below(max(model.entries.size, 1)))
    if not model.follow(tab, step, entry, row) { continue }
    taken.add(step)
    model.expect_shown(tab)
    model.expect_mainland(tab)
  }

  // Chance seldom draws a twin.
  for (from, to) in [(0, 1), (1, 0)] {
    expect model.follow(tab, :add, Entry { from, to, mode: :boots, minutes: 1 }, 0)
  }

  model.expect_shown(tab)
  for (from, to, minutes) in [(2, 4, 40), (4, 2, 2), (2, 4, 95)] {
    expect model.follow(tab, :add, Entry { from, to, mode: :walk, minutes }, 0)
    model.expect_shown(tab)
  }
}

type LineStep = add | change | remove | switch_line | switch_boots | move_center

const line_steps: List<LineStep> = [:add, :switch_line, :switch_line] + LineStep.all

fn save_service(tab: BrowserTab, service: Service) {
  hops = service.hops.map(hop => Text("{hop}"))
  stops = service.stops.map(stop => names[stop][..])
  fill_in_line(tab, service.name, "{service.wait}", stops, hops.map(hop => hop[..]))
  tab.click("Save")
}

fn Model.follow_line(edit self, tab: BrowserTab, step: LineStep, drawn: Service, row: Int) {
  tab.click(role(:tab, "Lines"))
  if step is :change | :remove { tab.click("Change {@services[row].name}") }
  match step {
    :add => {
      tab.click("Add a line")
      save_service(tab, drawn)
      @services.push(drawn)
    }
    :change => {
      save_service(tab, drawn)
      @services[row] = Service { ..drawn, is_running: @services[row].is_running }
    }
    :remove => {
      tab.click("Remove")
      _ = @services.remove(row)
    }
    :switch_line => {
      tab.click("{@services[row].name} is running")
      @services[row].is_running = not @services[row].is_running
    }
    :switch_boots | :move_center => {
      entry = Entry { from: 0, to: drawn.stops[0], mode: :walk, minutes: 1 }
      _ = @follow(tab, if step == :move_center { :move_center } else { :switch_boots }, entry, 0)
    }
  }
}

test "the list, the rings and the mainland agree with the model as lines come, go and stop" {
  set_time_limit(4m)
  var model = Model {}, taken = Set<LineStep>(), rng = random.new(each(1, 2))
  tab = open_map(town: scattered_town(edit rng, names, 600, 600), has_motion: false)
  tab.click("Rings")
  links: List<(Int, Int, Mode)> = [(0, 1, :walk), (1, 2, :bus), (2, 3, :walk), (1, 3, :boots)]
  for (from, to, mode) in links {
    expect model.follow(tab, :add, Entry { from, to, mode, minutes: 20 + rng.below(30) }, 0)
  }

  for turn in 0..16 {
    var stops = [0, 1, 2, 3, 4]
    rng.shuffle(edit stops)
    hops = List.filled_by(1 + rng.below(4), _ => 2 + rng.below(12))
    drawn = Service { name: "Line {turn}", wait: rng.below(9), stops: stops[..hops.size + 1], hops }
    step = if model.services.size < 2 { :add } else { line_steps[turn * 5 % line_steps.size] }
    model.follow_line(tab, step, drawn, rng.below(max(model.services.size, 1)))
    taken.add(step)
    model.expect_shown(tab)
    model.expect_mainland(tab)
  }

  expect taken.size == LineStep.all.size
}

// The sample, with Home and the café linked to nothing but each other.
fn open_split_sample() -> BrowserTab {
  tab = open_map(has_motion: false)
  for ends in ["Home – Market", "Corner Café – West Station"] { driver.remove_link(tab, ends) }
  tab
}

fn names_noted(note: Str) -> List<Text> {
  settle()
  read_map().labels.filter(label => label.note == note).map(label => label.name)
}

test "Time keeps the starting place ashore, unless it reaches no other" {
  tab = open_split_sample()
  expect trips(tab)[0] == "Corner Café 8 min"
  expect names_noted("") == ["Home", "Corner Café"] and names_noted("cut off").size == 10
  for start in ["Office", "Hermit's Hut"] {
    tab.type("Starting from", start)
    tab.click("Time")
    expect names_noted("cut off") == ["Home", "Corner Café", "Hermit's Hut"]
    expect names_noted("").size == 9
  }
}

test "boots join places to Time's mainland while they're worn" {
  tab = open_split_sample()
  driver.start_link(tab, "Corner Café", "Market")
  driver.save_boots(tab)
  tab.click(role(:tab, "Journeys"))
  expect names_noted("cut off") == ["Hermit's Hut"] and names_noted("").size == 11
  expect trips(tab).has("Market 9 min") and trips(tab).has("Office 38 min")
  tab.click("Wear the boots")
  expect names_noted("") == ["Home", "Corner Café"] and names_noted("cut off").size == 10
}
