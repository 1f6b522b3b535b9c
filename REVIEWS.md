# Reviews

## 2027-01-08, at 5f0a3de

I found one bug, and it's cosmetic. I saw no wrong time, radius or panic.

### What I tried

All of it was on the built page, in Chromium.

- 24 random towns of 2 to 40 places, with boots, twins and stopped lines, from three starts each. The list, its "was" and "+" marks, the painted radii and entering a link again all matched a separate model.
- 70 random steps through the forms: adding and removing places, adding lines, inserting and removing stops, changing links from a sorted table, and Undo. The save matched the model after each change.
- Minutes such as "1,5", "7.5", "1:30", "0" and "1000". Hebrew, emoji, markup and 28-letter names. Shortcuts pressed in a form, double clicks, a drag that ends off the canvas, and a phone's screen.
- Replacing a map and getting it back, by Undo and from a file. Files that were cut short, empty or doubled. Full storage, two tabs, and coming back to a tab by Back.
- The fullest town. A change of view takes about a tenth of a second, and each move of a dragged place about a fifth.
- The coast, pixel by pixel, in Time and Rings, for the sample with each possible pair of boots. No bare land touched the sea.

### Bugs

1. **Scenery breaks the coast's dark line.**
   - Input: the sample town in Time, at 1280 by 800. Add boots between Gran's and Hermit's Hut.
   - Right answer: an unbroken line. README.md says that it "runs all the way round the land, in every view", and that names, links and rings are what's drawn over it. The ticket asks for it to be unbroken too.
   - What it did: the line is missing for about 13 pixels in the bay below Beacon Park, near (555, 245) in the window. A stretched tree lies there, with its green against the sea. Scenery hid 4 to 34 of the line's pixels in 21 of the 134 views that I measured.

### For the owner to decide

The owner has settled these questions, and README.md has the answers.

## 2027-01-08, at 434818b

This second review looked where the first didn't. I found three bugs, in what's shown and in the eraser. I saw no wrong time, lost data or panic.

### What I tried

All of it was on the built page, in Chromium. The phones were emulated.

- Touch: taps, drags, tugs, drawing, erasing, a pinch with five of the tools, a second finger during a drag, and a cancelled stroke.
- Screens from 320 by 568 to 1280 by 800, phones held sideways, dark mode and forced colors. The order of Tab, and shortcuts pressed in the menu, in a select and on a switch.
- 40 random towns of up to 40 places, against a separate model. The best pair of boots matched a search of every pair. What the boots save, 288 legs with their stops and waits, each ring's label, and Time's scale bar and "off by" all matched too.
- About 2,600 random clicks, drags, keys and forms while the map was moving, with Undo or a change of tool in the middle of a drag. At 100 pauses the list matched the model, and so did the radii when Rings was showing.
- Whether an unreachable place has water all round it, in 945 views of the sample with boots added or a link removed.
- Blocked storage, which gets a warning. Files with a byte-order mark, Windows line ends, the older form of a link, a newer version, empty strokes and control characters. Saving a picture.

### Bugs

1. **An unreachable place can touch the mainland.**
   - Input: the sample town on a phone, at 390 by 664. Add boots between Home and Office, and choose Rings.
   - Right answer: Hermit's Hut floats offshore, as SPEC.md says. README.md says that it's "in open water".
   - What it did: its islet touches the land at Gran's, with no water between, so it looks like the end of the peninsula. Its name and "no way there" are left out, and "Gran's, 32 min" is written just above it, with a short line to Gran's. So at a glance the hut seems to be 32 minutes away. The list is right.
   - It touched in 4 of the 375 views with boots at that size, and in none of them at 1280 by 800. I saw it once at 1280 by 800 too, in a random town of 26 places with boots.
2. **On a large phone held sideways, the boots' card hides all four lists.**
   - Input: the sample town on a touch screen, at 932 by 350 or 915 by 330. That's about what such a phone has left below the browser's bars. Tap "Find the best pair".
   - Right answer: the journeys, places, links and lines can still be read, if need be by scrolling. They can at 844 by 390.
   - What it did: the card comes right up to the tabs, and the page doesn't scroll to make room. Choosing a tab shows nothing. At 932 by 350, at most 8 pixels of "Add a line" can be scrolled into reach. Even without boots, the lists get only 42 pixels there.
3. **The eraser can cross scenery and leave it.**
   - Input: at 1280 by 800, choose "Map your own" and Draw, and click at (800, 400) in the window. A tree appears from x = 804 to 824. Choose Erase, press at (852, 400), and rub to (804, 400), back, and across again.
   - Right answer: the tree goes. The hint says "Drag across scenery to rub it out", and README.md says that the eraser takes "each stroke that it touches".
   - What it did: the tree stays, after three passes through its middle. One drag from 827 to 803 leaves it too, though a drag from 804 to 852 erases it. A hill that's drawn at the same spot survives a drag down through its right slope, at x = 827.

### For the owner to decide

The owner has settled these questions, and README.md has the answers.
