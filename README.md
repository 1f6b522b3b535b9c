# The Seven League Map

Sketch your town, say how many minutes its walks, buses and trains take, and watch the map stretch like rubber until distance means travel time. It's a web page, written in Stet and drawn on a 2D canvas. Stet's pages are experimental, and this one has been tried only in Chromium.

    stet run --watch    # serves it at http://127.0.0.1:8080, and needs Node 22.15 or later
    stet test           # needs Chromium
    stet prove

## Using it

It opens on a sample town. **Map your own** gives you an empty island.

- **Sketch** is the town as it's drawn. Add places, drag them about, link them, and draw rivers, lanes, houses, woods and hills.
- **Time** stretches the sketch so that each distance is near its quickest journey's time, and says how far off it is on average. Tug a place, and it springs back.
- **Rings** is exact. Click a place, and every other one moves to its journey time from there.
- **Boots** put two places a minute apart, and the town crumples round them. The page says what they save, and can find the pair that would save most.

The sidebar lists each journey with its legs, and can add and change places and links from the keyboard. Press `?` for the shortcuts. The map is kept in the browser, and the menu saves it as a file or a picture.

## Its rules

| Rule | Proved | Only tested |
|-|-|-|
| Journey times are the shortest sums of entered minutes. | Each time is the sum along a route that follows the links, and no route is quicker. The list of journeys has every other place, each with its own journey. | The list's order, and that the page shows these numbers. |
| Adding a link never lengthens a journey. | After a link or a pair of boots is added, every journey can still be made, and none takes longer. A link is refused only if it doesn't join two different places on the map, or the map is full. | That the forms and tools add the link that was asked for. |
| In the centered view, each place sits at its true time radius. | The layout, in minutes, puts every reachable place at its journey time from the center, apart from rounding (a millionth of a minute at most). | Turning minutes into pixels, painting the rings, and that the springs come to rest exactly there, which takes about two seconds. |
| Unreachable places float offshore with no invented time. | A place has a time, and a position on the rings, only if there's a route to it. | That the others float in open water, beyond the last ring, with no number by them. |

It's also proved that a town's links always join two of its own places, so no journey passes through one that was removed. A saved town is checked against that as it's read.

The proofs are about calls that return. That the search ends, and that nothing panics, is only tested. So are the fit of the Time view, the boots' savings and best pair, the gestures, saving and Undo.

## What the brief left open

- A link takes whole minutes, from 1 to 999, and the same in both directions. Changing between links is free, so count any wait in the minutes.
- Boots always take one minute, so the link form asks for no minutes for them. If an older map has a slower pair, that takes one minute once the map is opened.
- A second link between two places goes beside the first, and so does a second pair of boots. Changing or removing a link, or taking the boots off, can lengthen a journey.
- The Time view has no center, so its mainland is the largest group of linked places, and the rest float offshore. The Sketch view shows every place where it was drawn.
- The Time view leaves a little room between places that are very near in time. The Rings view doesn't, so their markers can overlap until you zoom in.
- Scenery changes no journey. A map holds 40 places, 160 links and 3,000 dabs of scenery, and one that's full animates slowly.
- Undo lasts until the page is reloaded, or another tab changes the map.

## The code

It's all in site/src.

| Folder | Has |
|-|-|
| rules/ | Towns, journeys and boots. Start at journeys.stet. |
| map/ | The geometry: the two layouts, the rubber sheet, the island and the springs. |
| paint/ | The layers of the canvas. |
| state/ | The vars, and what each click, drag and key does to them. |
| views/ | The markup round the canvas. |

It uses Stet's look, icons, dialogs, menus, tabs, toasts, tooltips, shortcuts, data table, gestures and undo. These parts were left out:

- extra/zoomable is for a picture that has edges. The sea has none, so the canvas uses extra/gestures.
- extra/panes would add a divider, but the sidebar gains nothing from more room, and on a phone it scrolls below the map.
- The combobox is for more options than a plain select can show, and there are 40 places at most.
- uploads is a queue for sending files. Here a menu item opens one, and nothing is sent.
- The journeys and the places are lists and not data tables, since they have no columns to sort and a journey opens to show its legs.
