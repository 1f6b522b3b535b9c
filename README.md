# The Seven League Map

Sketch your town, say how many minutes its walks, buses and trains take, and watch the map stretch like rubber until distance means travel time. It's a web page, written in Stet and drawn on a 2D canvas. Stet's pages are experimental, and this one has been tried only in Chromium.

    stet run --watch    # serves it at http://127.0.0.1:8080, and needs Node 22.15 or later
    stet test --scripts # needs Chromium
    stet prove

## Using it

It opens on a sample town. **Map your own** gives you an empty island.

- **Sketch** is the town as it's drawn. Add places, drag them about, link them, and draw rivers, lanes, houses, woods and hills.
- **Time** stretches the sketch so that each distance is near its quickest journey's time, and says how far off it is on average. Tug a place, and it springs back.
- **Rings** is exact. Click a place, and every other one moves to its journey time from there.
- **Lines** are buses and trains with several stops, and one wait to board. Switch one off to see what it would cost you.
- **Boots** put two places a minute apart, and the town crumples round them. The page says what they save, and can find the pair that would save most.

The sidebar lists each journey with its legs, and can add and change places, links and lines from the keyboard. Press `?` for the shortcuts. The map is kept in the browser, and the menu saves it as a file or a picture.

## Its rules

The proofs cover how times and positions are worked out, and what each change does to the town. The way from a click to that code, and from its answers to the screen, is only tested. That goes for every rule here: see [where the proofs stop](#where-the-proofs-stop).

**A journey's time is the least sum of links, hops and one wait for each boarding.**

- Proved: A journey is made of legs, and its time is their sum. A leg is a link, or a ride on a running line, which takes the line's wait and the hops that are ridden. No route is quicker, or as quick with fewer boardings, and the search always ends. The list of journeys has every other place, nearest first.
- Only tested: The stops, wait and bar that are shown for a ride. That the tag on each link or hop has its own minutes.

**Adding a link or a line, switching a line on or putting the boots on never lengthens a journey.**

- Proved: Afterward, every journey can still be made, and none takes longer. That holds for a link that's entered again too, because slower minutes are checked each time, and turned down if they'd lengthen a journey.
- Proved: Apart from that, adding a link is refused only if it doesn't join two different places on the map, it's a second pair of boots between them, or it's new and the map is full. Adding a line is refused only if it breaks a [rule of lines](#bus-and-train-lines), a stop isn't on the map, or the map is full.

**Entering a link again doesn't double it.**

- Proved: Adding or changing a link never gives two places a second link of the same kind. If an older map already has several, they gain no more.
- Proved: Entering a link again can change only the old link's minutes. If there are several, that's the quickest, and the earliest in a tie. The new minutes are always taken, unless they'd lengthen a journey with the boots off.
- Proved: Changing a link is refused just when it wouldn't join two different places on the map, or would turn into another link that the map has.

**A line that's off counts for nothing.**

- Proved: Every time is exactly what it would be if the map didn't have that line. A mark such as "+15" is the difference between two times for a journey, and there's none unless the journey can be made and is slower.
- Only tested: That those two are the time now and the time with every line running. That a line that's off is named in the list, is faint on the map, and has no tags.

**In Rings, each place sits at its true time radius.**

- Proved: For each place that can be reached, its distance from the center equals its journey's time, to within a millionth of a minute. On the screen, after a pan or a zoom, that's still true to within a thousandth of a minute. A marker counts as having arrived only when it's exactly there. The only time that can be written under a place's name is its own.
- Only tested: That the markers do arrive, which takes about two seconds. That each ring's label is true.

**Unreachable places float offshore with no invented time.**

- Proved: In Rings, a place counts as offshore just when there's no route to it from the start. In Time, it's the same, unless the start reaches no other place. Then the largest group of linked places stays ashore. No time is ever written under an offshore place's name. Moving it further out for a small canvas moves nothing else on the sheet.
- Only tested: That it floats beyond the last ring, with water between its islet and the mainland, and says "no way there" or "cut off". That no ring's label is put beside it.

**Boots put two places a minute apart.**

- Proved: Every pair takes one minute, however it was made. While the boots are on, the journey between a pair's ends is exactly one minute.
- Only tested: What the boots save, and the best pair.

**A name and its time cover no other words, marker or scale bar.**

- Proved: Each name that shows is given a box that's clear of the other names' boxes, and of everything on a list of things to avoid. The exception is a place that's pointed at or whose journey is open. It always gets a box, on top if need be.
- Only tested: That the list has every marker, ring label and control, and the scale bar. That a name's letters stay in its box, and that it's nearest its own marker or has a line to it. That a link's minutes give way, that the start gets first choice and the offshore places second, and that other names show at all.

**A change to the town changes nothing else.**

- Proved: Changing, switching or removing a link or a line affects that one alone. Links and lines only ever join places that are on the map.
- Proved: Removing a place takes just its own links and stops, and a line goes only if that leaves it one stop. The ride between any two stops that are left takes as long as it did. No other change to a place or the scenery touches a link or a line.
- Proved: Erasing takes just the strokes that the eraser was found to touch, and no place, link or line. Of the tags under a click, the top one is chosen.
- Only tested: Which tags show and where, and that a click near a marker goes to the place instead. That a hop is drawn clear of the others between its places. What drawing does to the scenery, where the eraser goes, and which strokes it touches, which is compared with the painted pixels. The moves that a browser merges within one frame have only been tried by hand.

### Where the proofs stop

These are only tested:

- **What you enter.** That each form, tool, switch and gesture makes the change that you asked for, and that what you typed outlasts a refusal or a click outside the form.
- **What you see.** That the list and the map are given the current times and the right starting place, and that they show what was worked out. Tests change a town through the page, and compare the list, the rings and Time's mainland with a plain model after each step. They read back the words and rings that are sent to the canvas, but only sample its pixels.
- **Saving.** That includes opening an older map, getting back an unreadable save, and Undo. Browsers have no lock on their storage, so two tabs that save at once can lose a change.
- **That the page doesn't crash or hang.** The proofs say what an answer is once there is one.
- **The rest of the picture.** That's the fit of the Time view and its scale bar, which route is lit, scrolling to a journey, the room that the lists get, the coast's line, and what messages say and where they go.

The proof about the screen covers a pan of up to a million pixels and a zoom from 0.0000001 to 1,000, so long as a minute is at least a thousandth of a pixel long.

### Checked as the page runs

- A saved or opened town is checked against the rules of towns, links and lines as it's read.
- Each time the map is laid out, it checks that its times are for the town's own places, that no journey on the rings is over 40,000 minutes, and that a minute is from 0.001 to 10,000 units of the sketch. The proof of the radius relies on those, and a test tries the towns that come nearest to the limits.
- A change to a link or a line checks that there's one at that position in the list.
- Entering a link again checks that the journey between its two places is still as quick as the link was. It's proved that no other journey can then be longer.

## Entering a link again

- Two links are the same if they join the same two places, in either order, and are of the same kind. A line's hops aren't links, so they never match.
- Adding a walk, bus or train that the map already has makes no second one, and needs no room. The old link takes the new minutes, and keeps its row and the order of its places. Every other link, line and place stays as it was.
- Adding a slower link never lengthens a journey. Slower minutes are taken only if no journey gets longer, between any two places, with the boots on or off. Lines count as they're switched now. Otherwise the link keeps its minutes, and the message says why, and that its own form can slow it.
- A message names the two places and the link's minutes, and the old minutes if they changed. One Undo takes the change back. If nothing changed, there's nothing to undo.
- A link's own form refuses a change that would make it the same as another link, says why, and keeps what was typed.
- An older map keeps any links that it has several times, and each can be saved or removed in its own form. Adding that link again goes to the one with the fewest minutes, and to the earliest of those in a tie.

## Bus and train lines

- A line has a name of 1 to 28 letters that no other line has, a color, a wait of 0 to 60 minutes, and 2 to 15 different stops. Each hop takes at least a minute, and they take 999 at most in all. A map holds 12 lines, besides its links. A saved line that breaks these rules makes the map unreadable.
- A line runs both ways. Each boarding costs its wait, and staying aboard or getting off costs nothing. Of equally quick journeys, one with the fewest boardings is shown. Taking a link isn't a boarding.
- A line that's switched off counts for no time, in any view or for the boots. The Journeys tab names it, and marks each slower journey, as in "+15". That compares with every line running, and the boots as they are. The boots' "was" compares with no boots, and the lines as they are.
- Removing a place takes it out of its lines, which run on past it or end sooner. A line that's left with one stop goes.

These were left open:

- Two lines' names clash only if they're spelled alike, once the form has trimmed the spaces from their ends. So "Coast" and "coast" can both be lines.
- A line may have any color, even another line's. A new one starts with the first of twelve that no line has.
- In the form, removing a stop adds its two hops together, as removing its place would. Inserting one adds a hop with no minutes yet.
- A line has a dark edge, which tells it from a link. A pale line's minutes are written in black. In a journey's bar, a wait is hatched.
- "Add a line" on a full map says so at once, and opens no form.
- Saving a line's form leaves its switch as it was.
- The Places tab counts lines only on a map that has some.

## What the brief left open

- Two places may share a name.
- A link takes whole minutes, from 1 to 999, and the same in both directions. Changing between links is free, so count any wait in the minutes.
- Boots always take one minute, so the link form asks for no minutes for them. If an older map has a slower pair, that takes one minute once the map is opened, with no notice.
- A link of another kind goes beside the first between two places, but the form refuses a second pair of boots between them, and says why. An older map keeps any twins that it has, and the card lists each. Changing or removing a link, or taking the boots off, can lengthen a journey.
- Time's mainland is the starting place and all that can be reached from it, counting boots while they're worn. If it reaches no other place, the mainland is the largest group of linked places. The rest float offshore. The Sketch view shows every place where it was drawn.
- In Time and Rings, when the map is fitted and at rest, water shows between each islet and the mainland. That holds for any town, in any window from 320 by 320 up. An islet may touch the mainland in a smaller window, or once you zoom out. Where many are crowded together, islets may touch each other.
- The Time view's scale bar takes up a quarter of the canvas's width at most. Where a minute is longer than that, it shows seconds, or a fraction of one.
- The Time view leaves a little room between places that are very near in time. The Rings view doesn't, so their markers can overlap. Zooming in parts them, unless another journey is hundreds of times as long.
- A name goes beside its marker, or up to about 50 pixels away with a line to it. It keeps off the buttons, the hint and the boots' tags too, and may hide a link's minutes, as a ring's label may. With no room, it and its time are left out until zooming makes some, and so are those of a marker that's off the canvas. No marker moves for a name.
- The starting place's name gets first choice, and may have a longer line. So may that of a place that's pointed at or whose journey is open, which always shows. If its marker is off the canvas, it goes at the edge.
- An offshore place's name and its "no way there" or "cut off" get their room next after the starting place's. They're left out together if there's still none.
- In any window from 320 by 320 up, with any number of boots, scrolling brings each row and button of the four lists and the boots' card wholly into sight, and three rows of a list at once. Long names in unusually wide letters can make three rows too tall for that. If the sidebar is taller than the window, the page scrolls, and the map stays beside it.
- Opening a journey scrolls its legs into sight, or as many as fit below its row.
- A route is lit while its row or its place is pointed at, or its journey is open. A place stops being pointed at once its marker leaves the pointer, whatever moved it. A marker that arrives under a resting pointer lights nothing until the pointer moves.
- A click on a marker, or just beside it, goes to the place and not to a tag there.
- The coast's dark line runs all the way round the land, in every view. Names, links and rings are drawn over it, and scenery may lie over it too.
- The eraser takes the whole of each stroke that it touches. Its reach is 12 pixels from anything that's drawn for the stroke, at any zoom, all along its way. A river counts even where the sea hides it.
- Scenery changes no journey. A map holds 40 places, 160 links and 3,000 dabs of scenery, and one that's full animates slowly.
- The map zooms out to half its fitted size, and in to twelve times that size, or to two pixels for each unit of the sketch if that's more.
- The best pair of boots is chosen from the whole town: it's the one that saves the most minutes over all the journeys, offshore ones too. Making a new journey possible saves none.
- Moving a place, drawing and erasing need a pointer. They change no journey.
- A map that an earlier release saved still opens. An earlier release needn't open a newer save.
- Once anything has been changed in the form for a place, a link or a line, a click or tap outside leaves it open, even if the change was taken back. Cancel and Escape always close it. So does a change to the map in another tab, and then a message says why until it's dismissed.
- A reload puts the boots on, and starts from the first place.
- Undo goes back over every change, until the page is reloaded or another tab changes the map.
- If the saved map can't be read, the page shows the sample, and its message offers the old text as a file, exactly as it was stored. So does the menu, for as long as the browser keeps that text. If there have been several, it numbers them from the oldest.
- Messages go just above the hint and the tools, or below them once a phone's page has been scrolled far enough. If there are more than fit, they scroll.
- A tab that slept while another changed the map catches up at its next change. It drops that change, and says so. Until then it may report minutes that are out of date.
- Two tabs that save at once can lose a change, with no message.

## The code

It's all in site/src.

| Folder | Has |
|-|-|
| rules/ | Towns, lines, journeys and boots. Start at leg.stet, and then journeys.stet. |
| map/ | The geometry: the two layouts, the rubber sheet, the island and the springs. radius.stet has the proofs about rounding. |
| paint/ | The layers of the canvas. plates.stet finds room for the names, and framing.stet for the islets. eraser.stet says what the eraser touches. Words and rings go through easel.stet, where tests can read them. |
| state/ | The vars, and what each click, drag and key does to them. |
| views/ | The markup round the canvas. |

It uses Stet's look, icons, dialogs, menus, tabs, toasts, tooltips, shortcuts, data table, gestures and undo. These parts were left out:

- extra/zoomable is for a picture that has edges. The sea has none, so the canvas uses extra/gestures.
- extra/panes would add a divider, but the sidebar gains nothing from more room, and on a phone it scrolls below the map.
- The combobox is for more options than a plain select can show, and there are 40 places at most.
- uploads is a queue for sending files. Here a menu item opens one, and nothing is sent.
- extra/sortable would reorder a line's stops, but a hop's minutes belong to the two stops round it, so they'd be wrong after a move. Stops are inserted and removed instead.
- The journeys, the places and the lines are lists and not data tables, since they have no columns to sort and a journey opens to show its legs.
