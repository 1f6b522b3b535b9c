import test_tabs { BrowserTab, css, wait }
import ../testing/driver { open_map }

with test_tabs

fn expect_messages_clear(tab: BrowserTab, height: Int) {
  messages = tab.bounding_boxes(css(".toast"))
  expect messages.any(it => it.y >= 0.0 and it.y + it.height <= F64(height))
  for tools in tab.bounding_boxes(css(".tray")) {
    expect messages.filter(it => it.overlaps(tools)) == []
  }
}

test "messages are in sight and cover no tool, on any screen and however far it's scrolled" {
  set_time_limit(3m)
  (width, height) = each((1280, 800), (920, 600), (390, 800), (320, 568), (800, 390))
  tab = open_map(saved_text: "not a town", has_motion: false, window: (width, height))
  expect_messages_clear(tab, height)

  // The brushes make the tools taller.
  tab.click("Draw")
  for step in [80.0, -80.0] {
    for _ in 0..10 {
      tab.scroll_by(css("html"), 0.0, step)
      wait(300ms)
      expect_messages_clear(tab, height)
    }
  }
}

test "a pile of messages scrolls, and stops short of the tools" {
  tab = open_map(has_motion: false)
  tab.resize(390, 800)
  tab.add_file("other.json", "application/json", "soup".bytes)
  for _ in 0..9 { tab.type("Map file", "other.json") }
  pile = tab.bounding_box(css(".toasts"))
  expect tab.count(css(".toast")) == 9
  expect not tab.bounding_boxes(css(".tray")).any(tools => tools.overlaps(pile))
  tab.click("Erase")
  expect tab.attribute("Erase", "aria-pressed") == "true" and tab.count(css(".toast")) == 9
}
