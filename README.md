# The Seven League Map

This page shows your town by how long it takes to get around. You sketch your places and say how many minutes the walks, buses and trains between them take. The page finds the quickest journeys, and stretches the map like rubber until distance means travel time. An imaginary pair of seven-league boots shows what a shortcut would do.

## Starting it

It's a web page, written in Stet and drawn on a 2D canvas. Stet's pages are experimental, and this one has been tried only in Chromium. With Node 22.15 or later, run this in the project's folder, and open http://127.0.0.1:8080.

    stet run --watch

A first visit shows a sample town in the **Time** view, where each distance is near its journey's time. **Sketch** shows the town as it's drawn, and **Rings** shows exact times from one place. Press `?` for help and the shortcuts.

## An example

1. Click **Map your own**. You get an empty island, with the Place tool in hand.
2. Click the island, type "Home", and save. Add "Station", "Office" and "Park" in the same way, each on a spot of its own.
3. Choose **Link**, and click Home and then Station. Enter 10 minutes for the walk, and save. In the same way, add a train of 15 minutes from Station to Office, and a walk of 12 from Home to Park.
4. The Journeys tab now lists "Station 10 min", "Park 12 min" and "Office 25 min". Click Office's row to read its legs, which are "Walk to Station 10 min" and "Train to Office 15 min".
5. Choose **Explore**, and then **Rings**. Home is the center, Station is on the ring for 10 minutes, and Office is on the one for 25. Clicking another place would make that the center.
6. Choose **Boots**, and click Park and then Office. The town crumples, and the list says "Office was 25 13 min". The boots' card says "They shorten 3 journeys, by 54 min in all. Office to Park drops from 37 min to 1." Its switch takes the boots off again.

## What's proved, and what's only tested

`stet prove` checks the proofs, which cover how times and positions are worked out, and what each change does to the town. `stet test --scripts` runs the tests, and needs Chromium.

### Proved

- **Each journey is the quickest.** Its time is the sum of its legs. A leg is a link, or a ride on a running line, which takes one wait and the hops that are ridden. No route is quicker, or as quick with fewer boardings, and the search always ends. The list has every other place, nearest first.
- **Adding a way never lengthens a journey.** After a link or a line is added, a link is entered again, a line is switched on or the boots are put on, every journey can still be made, and none takes longer.
- **No link is doubled, and none is refused without cause.** [Links](#links) says just when one is refused, and which link takes which minutes when one is entered again. All of that is proved, but the messages aren't. Adding a line is refused only if it breaks a rule under [Lines](#lines), a stop isn't on the map, or the map has twelve.
- **A line that's off counts for nothing.** Every time is what it would be without that line. A mark such as "+15" is the difference between two times for a journey, and there's none unless the journey can be made and is slower.
- **Boots take one minute,** however the pair was made. While they're on, so does the journey between its ends.
- **In Rings, each place sits at its true time radius,** to within a millionth of a minute, or a thousandth on the screen. A marker counts as having arrived only when it's exactly there, and the only time that can be written under a name is its own. For the screen, the proof covers a pan of up to a million pixels and a zoom from 0.0000001 to 1,000, so long as a minute is at least a thousandth of a pixel long.
- **Unreachable places float offshore with no invented time.** In Rings, a place is offshore just when there's no route to it from the start. In Time it's the same, unless the start reaches no other place, and then the largest group of linked places stays ashore. Moving an islet further out for a small canvas moves nothing else on the sheet.
- **Each name that shows gets a clear box,** away from the other names' boxes and from a list of things to avoid. The exception is a place that's pointed at or whose journey is open, which always gets a box, on top if need be. Of the tags under a click, the top one is chosen.
- **A change to the town changes nothing else.** Changing, switching or removing a link or a line affects that one alone, and they only ever join places that are on the map. Removing a place takes just its own links and stops, and the ride between any two stops that are left takes as long as it did. No other change to a place or the scenery touches a link or a line. Erasing takes just the strokes that the eraser was found to touch, and no place.

### Only tested

Every other rule on this page is only tested, and so are these.

- **What you enter.** Tests check that each form, tool, switch and gesture makes the change that you asked for. Which strokes the eraser touches is compared with the painted pixels. The moves that a browser merges within one frame have only been tried by hand.
- **What you see.** No proof says that the list and the map are given the current times and the right start, or that they show what was worked out. Tests change a town through the page, and compare the list, the rings and Time's mainland with a plain model after each step. They read back the words and rings that are sent to the canvas, but only sample its pixels.
- **The other figures.** These are a ride's stops, wait and bar, each tag's minutes, each ring's label, Time's fit and scale bar, what the boots save, the best pair, and which two times a "+15" compares.
- **The rest of the picture.** Tests check that the markers do arrive, that islets have water round them, that the list of things for names to avoid is whole, and that letters stay in their boxes.
- **Saving and Undo,** which include opening an older map and getting back an unreadable one.
- **That the page doesn't crash or hang.** The proofs say what an answer is once there is one.

### Checked as the page runs

- A saved or opened town is checked against the rules of towns, links and lines as it's read.
- Each layout checks that its times are for the town's own places, that no journey on the rings is over 40,000 minutes, and that a minute is from 0.001 to 10,000 units of the sketch. The proof of the radius relies on those, and a test tries the towns that come nearest to the limits.
- A change to a link or a line checks that there's one at that position in the list.
- Entering a link again checks that the journey between its two places is still as quick as the link was. It's proved that no other journey can then be longer.

## The other rules

### Places and scenery

- A map holds 40 places, 160 links, 12 lines and 3,000 dabs of scenery. One that's full animates slowly.
- A name has 1 to 28 letters, once the spaces are trimmed from its ends. Two places may share one.
- The sidebar can add and change places, links and lines from the keyboard. Its Places tab counts each place's links, and its lines too on a map that has some.
- In Sketch you can drag places about, and draw or erase rivers, lanes, houses, woods and hills. That needs a pointer, and changes no journey.
- The eraser takes the whole of each stroke that it touches. It reaches 12 pixels from anything that's drawn for the stroke, at any zoom, all along its way. A river counts even where the sea hides it.

### Links

- A link is a walk, a bus, a train or a pair of boots. It takes whole minutes, from 1 to 999, and the same in both directions. Changing between links is free, so count any wait in the minutes.
- Two links are the same if they're of one kind and join the same two places, in either order. A link of another kind goes beside the first, and a line's hops aren't links. Adding or changing a link never doubles one.
- Adding a link is refused just when it doesn't join two different places on the map, it's a second pair of boots between them, or it's new and the map has 160.
- Adding a walk, bus or train that the map already has is entering it again. The old link takes the new minutes, and keeps its row and the order of its places. But it keeps its old minutes if the new ones would lengthen any journey, with the boots on or off and the lines as they're switched now.
- After a link is entered again, a message names its places and its minutes, and the old minutes if they changed. If slower ones were turned down, it says why, and that the link's own form can slow it.
- Changing or removing a link in its own form can lengthen a journey. A change is refused just when the link wouldn't join two different places on the map, or would turn into another that the map has.
- An older map keeps any links that it has several times, and each can be saved or removed in its own form. Entering that link again goes to the quickest of them, or the earliest in a tie.

### Lines

- A line is a bus or a train with a name, a color, a wait of 0 to 60 minutes, and 2 to 15 different stops. Each hop takes at least a minute, and they take 999 at most in all.
- No two lines may have names that are spelled exactly alike, so "Coast" and "coast" can both be lines. They may share a color, though a new one starts with the first of twelve that no line has.
- A line runs both ways. Each boarding costs its wait, and staying aboard or getting off costs nothing. Taking a link isn't a boarding.
- A line is turned off and on by its switch in the Lines tab, and not by its form. One that's off counts in no view, nor for the boots. The Journeys tab names it, and marks each slower journey, as in "+15". That compares with every line running, and the boots as they are.
- Removing a place takes it out of its lines, which run on past it or end sooner. A line that's left with one stop goes.
- In the form, removing a stop joins its two hops in the same way, and inserting one adds a hop with no minutes yet. On a map with twelve lines, "Add a line" says so at once, and opens no form.

### Boots

- The link form asks for no minutes for boots. If an older map has a slower pair, that takes one minute once the map is opened, with no notice.
- The card lists each pair, even an older map's twins, and says what the boots save. Taking them off can lengthen a journey. A journey's "was" compares with no boots, and the lines as they are.
- While the map has no boots, the card can find the best pair, if any would save time. That's the one that saves the most minutes over all the town's journeys, offshore ones too. Making a new journey possible saves none.

### The three views

- Sketch shows every place where it was drawn.
- Time says how far off its distances are on average, and leaves a little room between places that are very near in time. A place that's tugged springs back. The scale bar takes up a quarter of the canvas's width at most, and shows seconds, or a fraction of one, where a minute is longer than that.
- Rings leaves no such room, so markers can overlap. Zooming in parts them, unless another journey is hundreds of times as long. The markers take about two seconds to arrive.
- Boots join places to the mainland while they're worn. An offshore place says "cut off" in Time. In Rings it says "no way there", and floats beyond the last ring, with no ring's label beside it.
- When the map is fitted and at rest, water shows between each islet and the mainland, for any town in any window from 320 by 320 up. An islet may touch the mainland in a smaller window, or once you zoom out. Crowded islets may touch each other.
- The coast's dark line runs all the way round the land, though names, links, rings and scenery may lie over it.
- The map zooms out to half its fitted size, and in to twelve times that size, or to two pixels for each unit of the sketch if that's more.

### Names and tags on the map

- A name goes beside its marker, and nearer to it than to any other, or else up to about 50 pixels away with a line to it. No marker moves for a name.
- A name keeps off the other names, the markers, the rings' labels, the scale bar, the buttons, the hint and the boots' tags. It may hide a link's minutes, as a ring's label may.
- The start's name gets first choice of room, and the offshore places' come next. If there's no room, or the marker is off the canvas, a name and the words under it are left out together, until zooming or panning changes that.
- The name of a place that's pointed at, or whose journey is open, always shows. It goes on top if need be, or at the edge if its marker is off the canvas. Such a name and the start's may have a longer line.
- A link or a hop has a tag with its minutes, unless there's no room or it's faint. A line that's off is faint.
- A hop is drawn clear of the other ways between its places. Unless it's faint, it has a dark edge, which tells it from a link. A pale line's minutes are written in black.

### Pointing and clicking

- Pointing at a journey's row lights its route, and the other ways go faint. Pointing at a marker does that only with Explore in hand. Otherwise the route that's lit is the open journey's, if there is one.
- A marker that's pointed at gets a yellow ring, with any tool but Draw and Erase.
- A place stops being pointed at once its marker leaves the pointer, whatever moved it. A marker that arrives under a resting pointer lights nothing until the pointer moves, and nor does taking up Explore.
- With Explore, Link or Boots, a click on a tag opens its link or line. A click on a marker, or just beside it, goes to the place and not to a tag there.

### Forms, lists and messages

- A form that's refused says why, and keeps what was typed.
- Once anything in a form has been changed, a click or a tap outside leaves it open, even if the change was taken back. Cancel and Escape always close it. A change to the map in another tab closes it too, and then a message says why until it's dismissed.
- Opening a journey scrolls its legs into sight, or as many as fit below its row. In a journey's bar, a wait is hatched.
- In any window from 320 by 320 up, with any number of boots, scrolling brings each row and button of the four lists and the boots' card wholly into sight, and three rows of a list at once. Long names in unusually wide letters can make three rows too tall for that. If the sidebar is taller than the window, the page scrolls, and the map stays beside it. In a narrow window, the sidebar is below the map.
- Messages go just above the hint and the tools, or below them once a phone's page has been scrolled far enough. If there are more than fit, they scroll.

### Saving and Undo

- The map is kept in the browser, and the menu saves it as a file or a picture. A reload shows Time, starts from the first place, and puts the boots on.
- Undo goes back over every change to the map, one at a time, until the page is reloaded or another tab changes the map. Saving a form that changes nothing leaves nothing to undo.
- A map that an earlier release saved still opens. An earlier release needn't open a newer save.
- A saved map can't be read if it breaks a rule of towns, links or lines. The page then shows the sample, and its message offers the old text as a file, exactly as it was stored. So does the menu, for as long as the browser keeps that text. If there have been several, it numbers them from the oldest.
- A tab that slept while another changed the map catches up at its next change. It drops that change, and says so. Until then it may report minutes that are out of date.
- Browsers have no lock on their storage, so two tabs that save at once can lose a change, with no message.

## The code

It's all in site/src.

| Folder | What it has |
|-|-|
| rules/ | This has towns, lines, journeys, boots and the forms' drafts. Start at leg.stet, and then journeys.stet. town.stet has the saved data, and town/ has each change to it. |
| map/ | This has the geometry: the two layouts, the rubber sheet, the island and the springs. islets.stet says where an offshore place ends up, and radius.stet has the proofs about rounding. |
| paint/ | This has the layers of the canvas. plates.stet finds room for the names, and eraser.stet says what the eraser touches. Words and rings go through easel.stet, where tests can read them. |
| state/ | This has the vars, and what each click, drag and key does to them. hover.stet says what pointing picks out. |
| views/ | This has the markup round the canvas. |
| testing/ | This has the steps, towns and measures that the tests share. The tests themselves are beside the code. |

The page uses Stet's look, icons, dialogs, menus, tabs, toasts, tooltips, shortcuts, data table, gestures and undo. These parts were left out:

- extra/zoomable is for a picture that has edges. The sea has none, so the canvas uses extra/gestures.
- extra/panes would add a divider, but the sidebar gains nothing from more room, and on a phone it scrolls below the map.
- The combobox is for more options than a plain select can show, and there are 40 places at most.
- uploads is a queue for sending files. Here a menu item opens one, and nothing is sent.
- extra/sortable would reorder a line's stops, but a hop's minutes belong to the two stops round it, so they'd be wrong after a move. Stops are inserted and removed instead.
- The journeys, the places and the lines are lists and not data tables, since they have no columns to sort and a journey opens to show its legs.
