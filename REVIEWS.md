# Reviews

## 2027-01-08, of 7932d28

I found one small bug, in the ruler, and none in the lava, the goat, the stars or the saved roads. An aim below is a direction and a strength.

### What I tried

All of it was on the served page, in Chromium.

- Over 200 roads on all seven crossings, against a separate model of the lava, the goat and the gap. The steps, climb, gap, broad columns, stars and lava left all agreed. On 28 wins, the footprints lay on a shortest way with the reported climb.
- 28 random plays in real time, with throws, Undo, Skip, Start over and the goat. Each ended with the columns and gap that were foretold, and the same after a reload.
- Double clicks and taps on the report's buttons, keys with modifiers, in the help and after their button had gone, and the pointer on each cell east of the volcano with the ruler on.
- Two tabs, and storage that's blocked, full, or full and then freed.
- 18 window sizes with long reports and forecasts, 15 red tags at 640 by 360 and 375 by 553, and a tower of 59 Spits, which was restored in under half a second.

### Bugs

**1. With the ruler on, a depth behind a goat that failed reads as a height.** It's minor, and no result changes.

- Input: at 1280 by 800, on a fresh The Shallows, send the goat, wait for its verdict, and turn the ruler on. Look at the sea cell behind the goat's head.
- Right answer: "-2". The cell is 2 deep, and README.md says that the ruler shows every cell's height, with crowding only in small windows.
- What it did: the label reads "2", as dry land does, since its minus sign can't be seen against the goat. The same happens in Giant's Stair.

### For the owner to decide

README.md or a claim allows each of these, but a player could mind.

1. **Should the goat go a longer way round to climb less?** This is README.md's open question, and it matters more than the example there suggests. In The Trench, Whoppers at (-10, 41), (-11, 13), (0, 65), (-8, 51) and (-6, 33) give 21 steps with a climb of 7. By my model, a way of 23 steps climbs 4, and about half of 2,736 wins near the tests' solutions had a longer way that climbs less.
2. **Should a tab that's out of date replace a road without warning?** Open two tabs on a fresh The Shallows, and throw three Whoppers in the first. In the second, send the goat and press Undo. Reload the first: it has 270 of 270, and the road is gone. That follows your rule that the last change wins.
3. **Should the page say when it can't save a road?** With the browser's storage full, three Whoppers bring no notice, and a reload loses them. The page does say "Your changes couldn't be saved on this device" once a win's stars can't be saved.
4. **Should red tags keep off the ruler's heights?** At 1280 by 800 in White Cliffs, throw Whoppers at (19, 16), (11, 36) and (8, 51), send the goat and turn the ruler on. Tags wholly hide the heights of three of the four red cells, which are the ones that the stair has to reach.
