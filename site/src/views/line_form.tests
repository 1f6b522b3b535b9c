import colors
import test_tabs { BrowserTab, css, role }
import ../rules/line { Line }
import ../rules/sample { sample }
import ../rules/town { Town }
import ../testing/driver { expect_trips, fill_in_line, hop_field, open_map, saved, switch_line }
import ../testing/landmarks { cafe, clock, hermit, home, market, office, school }
import ../testing/towns { bus, coast, number_7, sample_with }

with test_tabs

fn open_lines(town: Town) -> BrowserTab {
  tab = open_map(town: town, has_motion: false)
  tab.click(role(:tab, "Lines"))
  tab
}

test "two lines are added as they were typed, each starting with its own color" {
  tab = open_lines(sample)
  tab.click("Add a line")
  fill_in_line(tab, " No. 7 ", "6", ["Home", "Market", "Clock Tower", "Office"], ["6", "4", "7"])
  tab.click("Save")
  tab.click("Add a line")
  fill_in_line(tab, "Coast", "4", ["Clock Tower", "Harbor", "Hermit's Hut"], ["5", "10"])
  tab.click(css("dialog button", text: "Train"))
  tab.click("Save")
  expect saved(tab) == sample_with([number_7(), coast()])
  expect_trips(tab, ["Office 23 min", "Hermit's Hut 35 min"])
}

test "a line's form changes or removes that line alone, keeps its switch, and can be undone" {
  tab = open_lines(sample_with([coast(), number_7().switched(false)]))
  tab.click("Change No. 7")
  expect tab.value("Color") == "#c8102e"
  tab.type("Color", "#ffee00")
  tab.type("Wait (min)", "0")
  tab.click("Save")
  yellow = Line("No. 7", :bus, colors.rgb(255, 238, 0), 0, [home, market, clock, office], [6, 4, 7])
  expect saved(tab).lines == [coast(), yellow.switched(false)]
  switch_line(tab, "No. 7")
  expect_trips(tab, ["Market 6 min", "Office 17 min"])
  tab.click(role(:tab, "Lines"))
  tab.click("Change Coast")
  tab.click("Remove")
  expect saved(tab).lines == [yellow]
  for _ in 0..3 { tab.click("Undo") }
  expect saved(tab).lines == [coast(), number_7().switched(false)]
}

test "stops can be inserted and removed anywhere, by keyboard" {
  tab = open_lines(sample_with([number_7()]))
  tab.press_in("Change No. 7", "enter")
  expect tab.is_focused("Name")
  tab.press_in("Insert a stop before stop 1", "enter")
  expect tab.is_focused("Stop 1")
  for _ in 0..2 { tab.press("tab") }
  expect tab.is_focused(hop_field(1))
  tab.press("2")
  tab.press_in("Insert a stop before stop 5", "enter")
  tab.type("Stop 5", "School")
  tab.type(hop_field(5), "3")
  tab.press_in("Remove stop 3", "enter")
  expect tab.is_focused("Stop 3")
  tab.press_in("Name", "enter")
  expect saved(tab).lines.map(it => (it.stops, it.hops))
    == [([cafe, home, clock, school, office], [2, 10, 7, 3])]
  expect tab.is_focused("Change No. 7")
  tab.press_in("No. 7 is running", "space")
  expect not saved(tab).lines[0].is_running
}

const mistakes: List<(Text, Text, List<Str>, List<Str>, Text)> = [
  ("No. 7", "3", ["Home", "School"], ["5"], "Another line already has that name."),
  ("  ", "3", ["Home", "School"], ["5"], "Give it a name of 1 to 28 letters."),
  ("A", "3", ["Home"], [], "A line needs at least 2 stops."),
  ("A", "3", ["Home", "School", "Home"], ["5", "5"], "Each stop has to be a different place."),
  ("A", "61", ["Home", "School"], ["5"], bad_wait),
  ("A", "-1", ["Home", "School"], ["5"], bad_wait),
  ("A", "2.5", ["Home", "School"], ["5"], bad_wait),
  ("A", "", ["Home", "School"], ["5"], bad_wait),
  (
    "A",
    "3",
    ["Home", "School"],
    ["0"],
    "Enter whole minutes from stop 1 to stop 2, from 1 to 999.",
  ),
  ("A", "3", ["Home", "School", "Office"], ["500", "500"], too_long),
]

const bad_wait = "Enter the wait in whole minutes, from 0 to 60."
const too_long = "The hops can take 999 minutes in all, at most."

test "a refusal says why, keeps what was typed, and changes nothing" {
  set_time_limit(3m)
  town = sample_with([number_7()])
  tab = open_lines(town)
  for (name, wait, stops, hops, reason) in mistakes {
    tab.click("Add a line")
    fill_in_line(tab, name, wait, stops, hops)
    tab.click("Save")
    expect tab.texts(css("dialog [role=alert]")) == [reason]
    expect tab.value("Name") == name and tab.value("Wait (min)") == wait
    expect tab.texts(css(".stop option:checked")) == stops.map(it => Text(it))
    for at, minutes in hops { expect tab.value(hop_field(at + 1)) == minutes }
    tab.click("Cancel")
    expect saved(tab) == town and tab.is_disabled("Undo")
  }
}

test "999 minutes in all are accepted, and so is a line's own form unchanged" {
  tab = open_lines(sample_with([number_7()]))
  tab.click("Change No. 7")
  tab.click("Save")
  expect tab.count(role(:dialog)) == 0 and tab.is_disabled("Undo")
  tab.click("Add a line")
  fill_in_line(tab, "Slow", "60", ["Home", "School", "Office"], ["500", "499"])
  tab.click("Save")
  expect saved(tab).lines[1].hops == [500, 499]
}

fn is_in_window(tab: BrowserTab, target: Str, width: Int) -> Bool {
  it = tab.bounding_box(target)
  it.x >= 0.0 and it.x + it.width <= F64(width) and it.y >= 0.0 and it.y + it.height <= 800.0
}

test "a 16th stop and a 13th line can't be added, and the reason is in sight" {
  set_time_limit(2m)
  tab = open_lines(sample_with(List.filled_by(12, at => bus("Line {at}", 0, [home, cafe], [5]))))
  tab.click("Add a line")
  expect tab.has_text(css(".toast"), "A map has room for 12 lines.")
  expect tab.count(role(:dialog)) == 0
  tab.click("Change Line 0")
  for _ in 0..14 { tab.click("Insert a stop before stop 1") }
  expect tab.count(css(".stop")) == 15
  expect tab.has_text(css("dialog [role=alert]"), "A line has room for 15 stops.")
  expect is_in_window(tab, css("dialog [role=alert]"), 1280) and is_in_window(tab, "Save", 1280)
}

test "the tab and the form need no sideways scrolling, on a desktop or a phone" {
  set_time_limit(2m)
  long = bus("W".repeat(28), 60, [cafe, hermit], [999])
  (tab, width) = (open_lines(sample_with([number_7(), coast(), long])), each(1280, 390, 320))
  tab.resize(width, 800)
  for part in ["html", "[role=tablist]", "[role=tabpanel]"] {
    expect not tab.overflows_horizontally(css(part))
  }

  tab.click("Change No. 7")
  for part in ["dialog", ".fields"] { expect not tab.overflows_horizontally(css(part)) }
  expect is_in_window(tab, role(:dialog), width)
  tab.type(hop_field(3), "8")
  tab.click("Save")
  expect_trips(tab, ["Office 24 min"])
}

test "two lines' names clash only if they're spelled alike once they're trimmed" {
  set_time_limit(2m)
  tab = open_lines(sample)
  for name in ["Coast", "coast", " Coast "] {
    tab.click("Add a line")
    fill_in_line(tab, name, "2", ["Home", "Corner Café"], ["3"])
    tab.click("Save")
  }

  expect tab.texts(css("dialog [role=alert]")) == ["Another line already has that name."]
  tab.click("Cancel")
  expect saved(tab).lines.map(it => it.name) == ["Coast", "coast"]
  expect_trips(tab, ["Corner Café 5 min", "Office 35 min"])
}
