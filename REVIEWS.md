# Reviews

## 2027-01-08, at 32e1740

I drove the built page in Chromium with a mouse, keys and touch, in windows from 390 to 2,560 pixels wide. I tried:

- The ticket's shapes, over 1,300 shaky figures and 600 straight lines, at several settings. Wherever I checked them, the ends were exact, just the shapes were closed, each ringed corner was sharper than the wobble's angle, and no straight line got one.
- Rounding off 1,420 corners and bringing each back, through the rules alone.
- Undoing and redoing a whole session, keys in the middle of a line or a question, two tabs, a reload, and storage that's full or refused.
- Empty, cut and foreign files, and ones with odd times. 2,000 lines opened in 6 s, and one of 60,000 points in 3 s.

None of that lost any work. I found three bugs.

Below, places are in the sheet's units, points are 16 ms apart, and the wobble's angle is 20°. Lines come from an opened original, at 50% and "At pauses and turns", unless it says otherwise.

### Bugs

**1. A press right on a line's ink can erase a different line, or miss.**
- Input: a window 1280 by 800, the Steadied view, and two lines with a wobble of 30. The first goes through (200, 200), (600, 200) and (600, 600), in 30 equal steps a side with no rest, so its turn is inked round. The second goes from (400, 400) to (558, 237) in 50 steps. Erase at (568, 227), which is 0.3 units from the first line's ink and 14 from the second's.
- Right answer: the first line goes. README.md says that the eraser "takes the line that's nearest to a press".
- What happened: the second line was erased. "Touch up" chooses the second too. With the first line alone, the eraser does nothing there, and "Touch up" lets go of the line where it should ask for the corner.
- The miss also happened with the mouse, at 1920 by 1080, after a plank that measured 30 px. The same turn was drawn with that shake, in 0.8 s a side.

**2. A circle that's drawn within its wobble can close with a sharp corner.**
- Input: a wobble of 20, Steadiness 20%, and 352 points at (500 + r cos a, 320 + r sin a) for a = 0°, 1°, … 351°, where r = 150 + 8 sin 30a. So the hand shakes by 16 from tip to tip, and stops short of its start.
- Right answer: a smooth outline. SPEC.md says that a turn smaller than the wobble never becomes a corner, and the hand made no larger one.
- What happened: the outline has a sharp corner of 46° at (656, 295), on the sheet and in the saved picture. It's there at 25% too, and under "None, only curves". A press on it with "Touch up" leaves it, and says "that turn is within this line’s wobble".
- Of 542 such circles, with shakes of 0.8 or 1 wobble, 60 had a sharp corner at 20%, 8 at 30% and none at 40%. The sharpest was 83°. This isn't the step or spur that README.md's limits allow, where the join bends tightly but has no kink.

**3. A narrow peak three wobbles tall can vanish.**
- Input: a wobble of 20, "None, only curves", and a line through (100, 300), (110, 240) and (120, 295), in 50 steps a side.
- Right answer: ink that goes up toward (110, 240) and comes back, as it does if the line ends at (115, 295) or (125, 295). README.md has a line inked straight only if the hand never fell back by more than its wobble, and this one comes back 55 units.
- What happened: it's inked as a flat stub from (100, 300) to (120, 295). If the line ends at (120.04, 300) and has no rest, that happens under "At pauses and turns" too.
- It's rare, since the ends have to be about one wobble apart. The last session noticed it, and left it because its ticket let no open line change.

### For the owner to decide

README.md names the first four as limits or choices.

- **Most shaky circles close with a point.** Of 200 that shook by about their wobble and ended within a few degrees of their start, 123 turned by over 45° within two units to each side, at 50%. A box that ends just 4 units beside its start, with a wobble of 10, turns by 97°. No control can round that off. May the ink miss the hand's ends when it closes a shape?
- **A slow shake along the plank isn't measured.** One of 24 units, twice a second, measured 2 px and 0°. That hand's level line then got 24 corners. Is one plank still enough?
- **The place where a shape closes can't be touched up.** At a box's first corner, a press is told that the right angle is "within this line’s wobble".
- **A made-up file can freeze the page unasked.** One of 1.2 MB took 10 s to open.
- **A short way back at the end of a line loses its tip.** With a wobble of 15, a hand went from (200, 100) to (700, 100) and straight back to (640, 100), at 200 units a second. The ink reaches only x = 646. Asking for the corner takes it to 684.
- **A palm that lands first takes the pen.** It leaves a dot, and the line that a finger draws meanwhile is ignored.
- **A bounced press on Undo undoes two steps,** though the eraser, "Touch up" and Clear count a bounce as one press.
