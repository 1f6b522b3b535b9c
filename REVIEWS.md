# Reviews

## 2027-01-08, at 5f0a3de

I found one bug, and it's cosmetic. I saw no wrong time, radius or panic.

### What I tried

All of it was on the built page, in Chromium.

- 24 random towns of 2 to 40 places, with boots, twins and stopped lines, from three starts each. The list, its "was" and "+" marks, the painted radii and entering a link again all matched a separate model.
- 70 random steps through the forms: adding and removing places, adding lines, inserting and removing stops, changing links from a sorted table, and Undo. The save matched the model after each change.
- Minutes such as "1,5", "7.5", "1:30", "0" and "1000". Hebrew, emoji, markup and 28-letter names. Shortcuts pressed in a form, double clicks, a drag that ends off the canvas, and a phone's screen.
- Replacing a map and getting it back, by Undo and from a file. Files that were cut short, empty or doubled. Full storage, two tabs, and coming back to a tab by Back.
- The fullest town. A change of view takes about a tenth of a second, and each move of a dragged place about a fifth.
- The coast, pixel by pixel, in Time and Rings, for the sample with each possible pair of boots. No bare land touched the sea.

### Bugs

1. **Scenery breaks the coast's dark line.**
   - Input: the sample town in Time, at 1280 by 800. Add boots between Gran's and Hermit's Hut.
   - Right answer: an unbroken line. README.md says that it "runs all the way round the land, in every view", and that names, links and rings are what's drawn over it. The ticket asks for it to be unbroken too.
   - What it did: the line is missing for about 13 pixels in the bay below Beacon Park, near (555, 245) in the window. A stretched tree lies there, with its green against the sea. Scenery hid 4 to 34 of the line's pixels in 21 of the 134 views that I measured.

### For the owner to decide

1. **Should a slower time replace the old one?** README.md asks this too. On the sample, add a walk of 12 between Home and Corner Café. It stays at 8, and a message says why. So a mistyped 6 can't be put right by entering 8 again. But after adding a train of 5 from Home to Market, a bus of 40 there does replace the 11. The ticket says to bring the link up to date, and SPEC.md says that adding one never lengthens a journey.
2. **Should a half-filled form be so easy to lose?** Open "Add a line", and type in it. One click outside the form closes it and drops what was typed. So does any change to the map in another tab. Neither asks or says anything, and a line can have 15 stops and 14 hops to enter again.
3. **Should a tab that slept catch up before it says that nothing changed?** With the sample open, I changed the saved walk from Home to Corner Café to 6 without the tab hearing, as the project's tests do. Entering 8 then said that it "already takes 8 min", while the saved walk stayed 6. I couldn't make Chromium miss a change by itself.
4. **Is it all right that two tabs can lose a change with no message?** README.md names this gap. I had two tabs each save a new place at the same moment, and one place was lost in all three tries. It was also lost at 50 ms apart, with the second tab kept busy in between. It took a script to do it.
5. **Should two places be able to share a name?** A second "Home" is accepted, though a second line of one name isn't. The forms choose places by name alone, so it would be easy to link the wrong one.
