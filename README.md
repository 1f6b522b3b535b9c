# The Seven League Map

Sketch your town, say how many minutes its walks, buses and trains take, and watch the map stretch like rubber until distance means travel time. It's a web page, written in Stet and drawn on a 2D canvas. Stet's pages are experimental, and this one has been tried only in Chromium.

    stet run --watch    # serves it at http://127.0.0.1:8080, and needs Node 22.15 or later
    stet test --scripts # needs Chromium
    stet prove

## Using it

It opens on a sample town. **Map your own** gives you an empty island.

- **Sketch** is the town as it's drawn. Add places, drag them about, link them, and draw rivers, lanes, houses, woods and hills.
- **Time** stretches the sketch so that each distance is near its quickest journey's time, and says how far off it is on average. Tug a place, and it springs back.
- **Rings** is exact. Click a place, and every other one moves to its journey time from there.
- **Lines** are buses and trains with several stops, and one wait to board. Switch one off to see what it would cost you.
- **Boots** put two places a minute apart, and the town crumples round them. The page says what they save, and can find the pair that would save most.

The sidebar lists each journey with its legs, and can add and change places, links and lines from the keyboard. Press `?` for the shortcuts. The map is kept in the browser, and the menu saves it as a file or a picture.

## Its rules

| Rule | Proved | Only tested |
|-|-|-|
| A journey's time is the least sum of links, hops and one wait for each boarding. | The search ends. Each time is the sum of its journey's legs. A leg is a link, or a ride between two stops of a running line, which takes the line's wait and the hops between them. No route is quicker, or as quick with fewer boardings. The list of journeys has every other place, nearest first, each with its own journey. A number on a tag is its link's or its hop's minutes. | That the sidebar shows that list, with each ride's stops, wait and bar. That a tag that has room is painted, on its own link or hop. |
| Adding a link or a line, or switching a line on, never lengthens a journey. | After any of those, even a link that's entered again, or once the boots are put on, every journey can still be made, and none takes longer. A link is refused only if it doesn't join two different places on the map, it's a second pair of boots between them, or it's new and the map is full. A new line is refused only if it breaks a rule of lines, its name is taken, a stop isn't on the map, or the map is full. | That the forms, tools and switches make the change that was asked for. How the line's form reads what's typed. |
| Entering a link again doesn't double it. | Adding or changing a link never gives two places a second link of a kind, or one more than an older map had. Entering one again changes at most the minutes of its quickest match, the earliest in a tie, and no other link, line, place or scenery. The minutes are always taken if they're no slower, or if no journey without boots gets longer. A link's own change is refused just when it doesn't join two different places on the map, or would turn it into a link that the map already has. | What the messages say, that a refused form keeps what was typed, and that an older map's twins open. |
| A line that's off counts for nothing. | Every time is exactly what it would be if the map didn't have that line. Given the times now and those with every line running, a journey's mark is their difference, and there's none unless it can be made and is slower. | That the list is given those two sets of times, and names the lines that are off. That such a line is faint, and has no tags. |
| In the centered view, each place sits at its true time radius. | The chart, which is what's painted, gives each reachable place its journey's minutes, and puts it that far from the center, to within a millionth of a minute. Markers count as at rest only when they're exactly there. After a pan or a zoom, a marker's pixel is still at the radius for its minutes, to within a thousandth of a minute. A time that's written by a place is the chart's. | That the springs do come to rest, which takes about two seconds. That the rings and the badges are painted at those pixels, and that each ring's label is true. |
| Unreachable places float offshore with no invented time. | In Rings, a place counts as offshore just when there's no route to it, and in Time, just when it's off the mainland. So in both, any other place that has a time from the start is never offshore. No time is ever written as its own. | That it floats in open water, beyond the last ring, and says "no way there" or "cut off". That no ring's label is put beside it. |
| Boots put two places a minute apart. | Every pair takes one minute, however it was made. While the boots are on, the journey between a pair's ends is exactly one minute. Adding or changing a link never gives two places a second pair. | That an older map with a slower pair, or with twins, still opens. What the boots save, and the best pair. |
| A name and its time cover no other words, marker or scale bar. | The room that a name is given is clear of the other names' rooms, and of each thing that it's told to keep off. The only exception is a place that's pointed at or whose journey is open, which always gets a room, on top if need be. | That it's told of every marker, ring label and control, and of the scale bar, and that its letters stay in its room. That it's nearest its own marker or has a line to it, that a link's minutes give way, and that the start gets first choice. That any other name shows at all. |
| A change to the town changes nothing else. | Changing, switching or removing a link or a line affects that one alone. Removing a place takes just its own links and stops, and a line goes only if that leaves it one stop. The ride between any two stops that are left takes as long as it did. No other change to a place or the scenery touches a link or a line. Erasing at a spot takes just the strokes that have a dab within the eraser's reach. Links always join two of the town's places, and lines stop only at its places. Of the tags under a click, the top one's link or line is chosen. | Which tags show and where, and that the chosen one's form opens. That a hop is drawn clear of the others between its places. What drawing does to the scenery, which spots the eraser passes, and that its reach is 24 units of the sketch. |

**Where the proofs stop.**

- They're about calls that return. That nothing panics, and that the layouts end, is only tested.
- No proof covers state/, which hands the town's times to the chart, and the chart to the painter. It also says where journeys start, and which places are pointed at. Tests change a town through the page, and compare the list, the painted rings and Time's mainland with a plain model after each step.
- The proof about pixels is for a pan of up to a million pixels, a zoom from 0.0000001 to 1,000, and a minute that's at least a thousandth of a pixel long.
- The proofs about words say what may be written and which rooms the names get, and not that anything is written there. Tests read that back from whole frames, by taking the canvas's place at the `Easel` port. From there to the screen, they only sample pixels.

The fit of the Time view and its scale bar, the gestures, scrolling to a journey, which route and hops are lit, the coast's line, where messages go, saving, getting back an unreadable save and Undo are only tested too. Browsers have no lock on their storage, so if two tabs save within a few milliseconds, one change can be lost.

**Checked at run time.** A saved or opened town is checked against the rules of towns, links and lines as it's read. Each chart checks that its timetable has the town's places, that no journey on the rings is over 40,000 minutes, and that a minute is from 0.001 to 10,000 units long on the sheet. The proof of the radius relies on those, and a test tries the towns that come nearest to the limits. A change to a link or a line checks that there's one at that position. Entering a link again checks that the journey between its own places is still as quick as the link was, and it's proved that no other can then be longer.

## Entering a link again

**A question for the owner:** should a slower time replace the old one even when that lengthens a journey? The ticket says to bring the old link up to date, but SPEC.md says that adding a link never lengthens a journey. Where they clash, SPEC.md's rule is kept.

- Two links are the same if they join the same two places, in either order, and are of the same kind. A line's hops aren't links, so they never match.
- Adding a walk, bus or train that the map already has makes no second one, and needs no room. The old link takes the new minutes, and keeps its row and the order of its places. Every other link, line and place stays as it was.
- Slower minutes are taken only if no journey gets longer, between any two places, with the boots on or off. Lines count as they're switched now. Otherwise the link keeps its minutes, and the message says why, and that its own form can slow it.
- A message names the two places and the link's minutes, and the old minutes if they changed. One Undo takes the change back. If nothing changed, there's nothing to undo.
- A link's own form refuses a change that would make it the same as another link, says why, and keeps what was typed.
- An older map keeps any links that it has several times, and each can be saved or removed in its own form. Adding that link again goes to the one with the fewest minutes, and to the earliest of those in a tie.

## Bus and train lines

- A line has a name of 1 to 28 letters that no other line has, a color, a wait of 0 to 60 minutes, and 2 to 15 different stops. Each hop takes at least a minute, and they take 999 at most in all. A map holds 12 lines, besides its links. A saved line that breaks these rules makes the map unreadable.
- A line runs both ways. Each boarding costs its wait, and staying aboard or getting off costs nothing. Of equally quick journeys, one with the fewest boardings is shown. Taking a link isn't a boarding.
- A line that's switched off counts for no time, in any view or for the boots. The Journeys tab names it, and marks each slower journey, as in "+15". That compares with every line running, and the boots as they are. The boots' "was" compares with no boots, and the lines as they are.
- Removing a place takes it out of its lines, which run on past it or end sooner. A line that's left with one stop goes.

These were left open:

- Two names clash only if they're spelled alike, once the form has trimmed the spaces from their ends. So "Coast" and "coast" can both be lines.
- A line may have any color, even another line's. A new one starts with the first of twelve that no line has.
- In the form, removing a stop adds its two hops together, as removing its place would. Inserting one adds a hop with no minutes yet.
- A line has a dark edge, which tells it from a link. A pale line's minutes are written in black. In a journey's bar, a wait is hatched.
- "Add a line" on a full map says so at once, and opens no form.
- Saving a line's form leaves its switch as it was.
- The Places tab counts lines only on a map that has some.

## What the brief left open

- A link takes whole minutes, from 1 to 999, and the same in both directions. Changing between links is free, so count any wait in the minutes.
- Boots always take one minute, so the link form asks for no minutes for them. If an older map has a slower pair, that takes one minute once the map is opened, with no notice.
- A link of another kind goes beside the first between two places, but the form refuses a second pair of boots between them, and says why. An older map keeps any twins that it has, and the card lists each. Changing or removing a link, or taking the boots off, can lengthen a journey.
- Time's mainland is the starting place and all that can be reached from it, counting boots while they're worn. If it reaches no other place, the mainland is the largest group of linked places. The rest float offshore. The Sketch view shows every place where it was drawn.
- The Time view's scale bar takes up a quarter of the canvas's width at most. Where a minute is longer than that, it shows seconds, or a fraction of one.
- The Time view leaves a little room between places that are very near in time. The Rings view doesn't, so their markers can overlap. Zooming in parts them, unless another journey is hundreds of times as long.
- A name goes beside its marker, or up to about 50 pixels away with a line to it. It keeps off the buttons, the hint and the boots' tags too, and may hide a link's minutes, as a ring's label may. With no room, it and its time are left out until zooming makes some, and so are those of a marker that's off the canvas. No marker moves for a name.
- The starting place's name gets first choice, and may have a longer line. So may that of a place that's pointed at or whose journey is open, which always shows. If its marker is off the canvas, it goes at the edge.
- Opening a journey scrolls its legs into sight, or as many as fit below its row.
- A route is lit while its row or its place is pointed at, or its journey is open.
- A click on a marker, or just beside it, goes to the place and not to a tag there.
- The coast's dark line runs all the way round the land, in every view. Names, links and rings are drawn over it.
- Scenery changes no journey, and the eraser takes the whole of each stroke that it touches. A map holds 40 places, 160 links and 3,000 dabs of scenery, and one that's full animates slowly.
- The map zooms out to half its fitted size, and in to twelve times that size, or to two pixels for each unit of the sketch if that's more.
- The best pair of boots is chosen from the whole town: it's the one that saves the most minutes over all the journeys, offshore ones too. Making a new journey possible saves none.
- Moving a place, drawing and erasing need a pointer. They change no journey.
- A map that an earlier release saved still opens. An earlier release needn't open a newer save.
- Undo goes back over every change, until the page is reloaded or another tab changes the map.
- If the saved map can't be read, the page shows the sample, and its message offers the old text as a file, exactly as it was stored. So does the menu, for as long as the browser keeps that text. If there have been several, it numbers them from the oldest.
- Messages go just above the hint and the tools, or below them once a phone's page has been scrolled far enough. If there are more than fit, they scroll.
- A tab that slept while another changed the map catches up at its next change. It drops that change, and says so.

## The code

It's all in site/src.

| Folder | Has |
|-|-|
| rules/ | Towns, lines, journeys and boots. Start at leg.stet, and then journeys.stet. |
| map/ | The geometry: the two layouts, the rubber sheet, the island and the springs. radius.stet has the proofs about rounding. |
| paint/ | The layers of the canvas. plates.stet finds room for the names. Words and rings go through easel.stet, where tests can read them. |
| state/ | The vars, and what each click, drag and key does to them. |
| views/ | The markup round the canvas. |

It uses Stet's look, icons, dialogs, menus, tabs, toasts, tooltips, shortcuts, data table, gestures and undo. These parts were left out:

- extra/zoomable is for a picture that has edges. The sea has none, so the canvas uses extra/gestures.
- extra/panes would add a divider, but the sidebar gains nothing from more room, and on a phone it scrolls below the map.
- The combobox is for more options than a plain select can show, and there are 40 places at most.
- uploads is a queue for sending files. Here a menu item opens one, and nothing is sent.
- extra/sortable would reorder a line's stops, but a hop's minutes belong to the two stops round it, so they'd be wrong after a move. Stops are inserted and removed instead.
- The journeys, the places and the lines are lists and not data tables, since they have no columns to sort and a journey opens to show its legs.
