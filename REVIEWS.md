# Reviews

## 2027-01-08, of 7932d28

I found one small bug, in the ruler, and none in the lava, the goat, the stars or the saved roads. An aim below is a direction and a strength.

### What I tried

All of it was on the served page, in Chromium.

- Over 200 roads on all seven crossings, against a separate model of the lava, the goat and the gap. The steps, climb, gap, broad columns, stars and lava left all agreed. On 28 wins, the footprints lay on a shortest way with the reported climb.
- 28 random plays in real time, with throws, Undo, Skip, Start over and the goat. Each ended with the columns and gap that were foretold, and the same after a reload.
- Double clicks and taps on the report's buttons, keys with modifiers, in the help and after their button had gone, and the pointer on each cell east of the volcano with the ruler on.
- Two tabs, and storage that's blocked, full, or full and then freed.
- 18 window sizes with long reports and forecasts, 15 red tags at 640 by 360 and 375 by 553, and a tower of 59 Spits, which was restored in under half a second.

### Bugs

**1. With the ruler on, a depth behind a goat that failed reads as a height.** It's minor, and no result changes.

- Input: at 1280 by 800, on a fresh The Shallows, send the goat, wait for its verdict, and turn the ruler on. Look at the sea cell behind the goat's head.
- Right answer: "-2". The cell is 2 deep, and README.md says that the ruler shows every cell's height, with crowding only in small windows.
- What it did: the label reads "2", as dry land does, since its minus sign can't be seen against the goat. The same happens in Giant's Stair.

### For the owner to decide

README.md or a claim allows each of these, but a player could mind.

1. **Should the goat go a longer way round to climb less?** This is README.md's open question, and it matters more than the example there suggests. In The Trench, Whoppers at (-10, 41), (-11, 13), (0, 65), (-8, 51) and (-6, 33) give 21 steps with a climb of 7. By my model, a way of 23 steps climbs 4, and about half of 2,736 wins near the tests' solutions had a longer way that climbs less.
2. **Should a tab that's out of date replace a road without warning?** Open two tabs on a fresh The Shallows, and throw three Whoppers in the first. In the second, send the goat and press Undo. Reload the first: it has 270 of 270, and the road is gone. That follows your rule that the last change wins.
3. **Should the page say when it can't save a road?** With the browser's storage full, three Whoppers bring no notice, and a reload loses them. The page does say "Your changes couldn't be saved on this device" once a win's stars can't be saved.
4. **Should red tags keep off the ruler's heights?** At 1280 by 800 in White Cliffs, throw Whoppers at (19, 16), (11, 36) and (8, 51), send the goat and turn the ruler on. Tags wholly hide the heights of three of the four red cells, which are the ones that the stair has to reach.

## 2027-01-08, a second review, of b5a5e59

I found two small bugs, one in aiming and one in a small window, and no lost road, lost saved star or crash. The code hasn't changed since the review above, so its bug and its questions still stand.

### What I tried

All of it was on the built page, in Chromium, and I kept to what the review above didn't try.

- Mixed input: the pointer and then the keys, a focused slider and then the pointer, drags onto and off the sea, Enter held on Lob and Undo, Caps Lock, other keyboard layouts, and keys in the list of crossings.
- A click at 1280 by 800 and a tap at 390 by 800 on every diamond of all seven fresh crossings.
- 21 extreme roads that a search found, with up to 23 red tags, wins of up to 38 steps, and goats that fail at the top of the map, each in the three smallest windows. The verdicts, the wins' steps and the number of tags agreed with my model, and no tags overlapped.
- Seven states of the game in 24 windows, including nearly square ones, where the map never moved or turned. Also windows from 1 by 1 to 3840 by 2160, larger fonts and forced colors.
- Back to a cached page after another tab had won, a tab frozen in mid-throw, storage cleared during play, and saved stars cut short. 280 rounds of throw, Skip and Start over left the heap under 6 MB.

### Bugs

**1. After the arrow keys move the aim, a click from a resting pointer doesn't throw what was foreseen.** It can miss a star that the forecast promised, though Undo takes the throw back.

- Input: at 1280 by 800, on a fresh The Shallows, throw Whoppers at (4, 48), (12, 31) and (23, 12), letting each cool. Rest the pointer at x 840, y 370, which aims at (0, 55), and press Right twice. The aim is now (0, 59), and the forecast says "The goat would cross in 17 steps for 3 stars, with 8/6 broad columns." Click without moving the pointer.
- Right answer: a throw at (0, 59) and three stars, as pressing L gives. README.md says "With the forecast on, a click from a pointer that hasn't moved throws what was foreseen". If a click is meant to overrule the keys, that sentence is what's wrong.
- What it did: it threw at (0, 55), and the goat crossed for two stars, with 5/6 broad columns.

**2. At 640 by 360, a goat that failed at the top of the map is behind the goals.** It's minor, it takes an odd road, and no result changes.

- Input: on a fresh The Trench, letting each cool, throw a Whopper at (-51, 18), Spits at (51, 18), (7, 61) and (90, 7), a Whopper at (-60, 20), a Spit at (26, 59), a Whopper at (0, 65), a Spit at (38, 47), a Whopper at (-60, 15), a Dollop at (-60, 20) and a Whopper at (-60, 15).
- Right answer: a goat in plain view. README.md names this window as one "where a goat that failed can be seen".
- What it did: only its legs are clear. Its head and body are dimmed, with "2/6 broad columns" written across them. Just three Whoppers, at (-52, 23), (-60, 15) and (-60, 15), put its head there once it's sent.

### For the owner to decide

1. **Should a tap on a gap's diamond throw at that diamond's cell?** A diamond is drawn in front of a cliff that hides its cell, so it seems to mark dry grass, and a tap on it hits the cliff. At 390 by 800, send the goat on a fresh Giant's Stair and tap the lowest diamond. The blob lands on a cell that's 10 high, two cells past the wet one. That happens with 10 diamonds on four fresh crossings at that size, and with 2 at 1280 by 800. With the ruler on, the lowest diamond's cell can be hit, but the help doesn't say so.
2. **Should the page fit a larger browser font?** At 1280 by 800 with the default font at 24 pixels, Forecast, Skip, Send the goat and most of Lob are off the right edge until you scroll, and the goals lie over the title. At 20 pixels, Skip and Send the goat are just clipped.
3. **Should it be readable in a light high-contrast theme?** With forced colors, the tools such as Undo and the help are black on the night sky, and the chosen size's name is white on near white.
