// What becomes of a change when another tab has saved first, or the browser has no room.
import json
import test_tabs { BrowserTab }
import ../driver { open_map, saved, trips }
import ../rules/sample { sample }
import ../rules/town { Spot, Town }

with test_tabs

// Changes the saved town as another tab would while this one is frozen, and so hears nothing.
fn change_unheard(tab: BrowserTab) -> Town {
  var town = saved(tab)
  town.add_place("Mill", :tower, Spot { x: 0, y: 0 })
  town.remove_link(0)
  tab.store(:local, "town", json.encode(town), is_heard: false)
  town
}

test "a tab that slept through another's change doesn't save over it" {
  tab = open_map(town: sample)
  _ = change_unheard(tab)
  tab.click("Find the best pair")
  expect saved(tab).places.last()?.name == "Mill" and trips(tab).has("Mill no way there")
}
