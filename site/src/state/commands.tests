import test_tabs { BrowserTab, css }
import ../map/plane { point }
import ../rules/sample { sample }
import ../testing/driver { canvas, click_at, drag, open_map, saved, show_sketch, trips }
import ../testing/landmarks { cafe, home }

with test_tabs

fn chosen(tab: BrowserTab) -> List<Text> { tab.texts(css(".tray [aria-pressed=true]")) }

test "keys choose views and tools, and Escape backs out a step at a time" {
  tab = open_map()
  tab.press("3")
  tab.press("l")
  expect chosen(tab) == ["Rings", "Link"]
  tab.press("escape")
  expect chosen(tab) == ["Rings", "Explore"]
  tab.press("escape")
  expect chosen(tab) == ["Time", "Explore"]
  tab.press("p")
  expect chosen(tab) == ["Sketch", "Place"]
  click_at(tab, point(60.0, 150.0))
  tab.type("Name", "bed 23")
  tab.press("escape")
  expect chosen(tab) == ["Sketch", "Place"]
  tab.press("2")
  expect chosen(tab) == ["Time", "Explore"]
  tab.press("?")
  expect tab.is_visible(css("h2", text: "How to read the map"))
}

test "keys take the boots off, and undo them" {
  tab = open_map()
  real = trips(tab)
  tab.click("Find the best pair")
  for (key, is_real) in [("w", true), ("w", false), ("ctrl+z", true), ("ctrl+shift+z", false)] {
    tab.press(key)
    expect (trips(tab) == real) == is_real
  }
}

test "a stroke that a key interrupts leaves no ink" {
  set_time_limit(2m)
  tab = open_map(town: sample)
  for key in ["escape", "ctrl+z", "2", "e"] {
    tab.press("d")
    drag(tab, point(400.0, 460.0), point(500.0, 460.0))
    tab.press(key)
    tab.point_at(canvas(), 600.0, 400.0)
    tab.pointer_up()
    expect saved(tab) == sample
  }
}

test "Undo lets go of a link's first place" {
  tab = open_map()
  at = show_sketch(tab)
  tab.press("l")
  click_at(tab, at[home])
  tab.press("ctrl+z")
  click_at(tab, at[cafe])
  expect tab.has_text(css(".hint"), "From Corner Café")
}
