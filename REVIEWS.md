# Reviews

Bugs 1, 2, 4, 5, 6 and 8 have since been fixed, and circles now close smoothly. README.md gives the other findings as limits.

## 2027-01-08, at 32e1740

I drove the built page in Chromium with a mouse, keys and touch, in windows from 390 to 2,560 pixels wide. I tried:

- The ticket's shapes, over 1,300 shaky figures and 600 straight lines, at several settings. Wherever I checked them, the ends were exact, just the shapes were closed, each ringed corner was sharper than the wobble's angle, and no straight line got one.
- Rounding off 1,420 corners and bringing each back, through the rules alone.
- Undoing and redoing a whole session, keys in the middle of a line or a question, two tabs, a reload, and storage that's full or refused.
- Empty, cut and foreign files, and ones with odd times. 2,000 lines opened in 6 s, and one of 60,000 points in 3 s.

None of that lost any work. I found three bugs.

Below, places are in the sheet's units, points are 16 ms apart, and the wobble's angle is 20°. Lines come from an opened original, at 50% and "At pauses and turns", unless it says otherwise.

### Bugs

**1. A press right on a line's ink can erase a different line, or miss.**
- Input: a window 1280 by 800, the Steadied view, and two lines with a wobble of 30. The first goes through (200, 200), (600, 200) and (600, 600), in 30 equal steps a side with no rest, so its turn is inked round. The second goes from (400, 400) to (558, 237) in 50 steps. Erase at (568, 227), which is 0.3 units from the first line's ink and 14 from the second's.
- Right answer: the first line goes. README.md says that the eraser "takes the line that's nearest to a press".
- What happened: the second line was erased. "Touch up" chooses the second too. With the first line alone, the eraser does nothing there, and "Touch up" lets go of the line where it should ask for the corner.
- The miss also happened with the mouse, at 1920 by 1080, after a plank that measured 30 px. The same turn was drawn with that shake, in 0.8 s a side.

**2. A circle that's drawn within its wobble can close with a sharp corner.**
- Input: a wobble of 20, Steadiness 20%, and 352 points at (500 + r cos a, 320 + r sin a) for a = 0°, 1°, … 351°, where r = 150 + 8 sin 30a. So the hand shakes by 16 from tip to tip, and stops short of its start.
- Right answer: a smooth outline. SPEC.md says that a turn smaller than the wobble never becomes a corner, and the hand made no larger one.
- What happened: the outline has a sharp corner of 46° at (656, 295), on the sheet and in the saved picture. It's there at 25% too, and under "None, only curves". A press on it with "Touch up" leaves it, and says "that turn is within this line’s wobble".
- Of 542 such circles, with shakes of 0.8 or 1 wobble, 60 had a sharp corner at 20%, 8 at 30% and none at 40%. The sharpest was 83°. This isn't the step or spur that README.md's limits allow, where the join bends tightly but has no kink.

**3. A narrow peak three wobbles tall can vanish.**
- Input: a wobble of 20, "None, only curves", and a line through (100, 300), (110, 240) and (120, 295), in 50 steps a side.
- Right answer: ink that goes up toward (110, 240) and comes back, as it does if the line ends at (115, 295) or (125, 295). README.md has a line inked straight only if the hand never fell back by more than its wobble, and this one comes back 55 units.
- What happened: it's inked as a flat stub from (100, 300) to (120, 295). If the line ends at (120.04, 300) and has no rest, that happens under "At pauses and turns" too.
- It's rare, since the ends have to be about one wobble apart. The last session noticed it, and left it because its ticket let no open line change.

### For the owner to decide

README.md names the first four as limits or choices.

- **Most shaky circles close with a point.** Of 200 that shook by about their wobble and ended within a few degrees of their start, 123 turned by over 45° within two units to each side, at 50%. A box that ends just 4 units beside its start, with a wobble of 10, turns by 97°. No control can round that off. May the ink miss the hand's ends when it closes a shape?
- **A slow shake along the plank isn't measured.** One of 24 units, twice a second, measured 2 px and 0°. That hand's level line then got 24 corners. Is one plank still enough?
- **The place where a shape closes can't be touched up.** At a box's first corner, a press is told that the right angle is "within this line’s wobble".
- **A made-up file can freeze the page unasked.** One of 1.2 MB took 10 s to open.
- **A short way back at the end of a line loses its tip.** With a wobble of 15, a hand went from (200, 100) to (700, 100) and straight back to (640, 100), at 200 units a second. The ink reaches only x = 646. Asking for the corner takes it to 684.
- **A palm that lands first takes the pen.** It leaves a dot, and the line that a finger draws meanwhile is ignored.
- **A bounced press on Undo undoes two steps,** though the eraser, "Touch up" and Clear count a bounce as one press.

## 2027-01-08, again, at 9c158de

The code is the same as above, so those bugs stand. I drove the built page in Chromium, where that review hadn't looked:

- Small letters, loops, coils and waves, measuring how far the ink lies from the hand.
- Turns of 22° to 128° with a rest, at six wobbles. Of 450 shaky turns of 70° or more, with rests of up to 8 s, each got just its one corner.
- Asking for 124 corners, which never moved or removed another. 360 lines with made-up wishes opened with no panic.
- "Click to start, click to stop" at the sheet's edge, a stylus, and resizing, scrolling or undoing in the middle of a line.
- Drawing while the make-believe hand does, a pinched-in view, keys with Caps Lock or a Russian layout, high contrast, and coming back by the Back button after another tab has drawn.
- 500 lines of 400 points, and three of 20,000. Opening took 5 s at most, and no other step over 3 s.

I found five more bugs, and none of them loses a stored point. The inputs are given as above, and the hands are all simulated.

### Bugs

**4. Resting at a turn that's well beyond the wobble may make no corner.**
- Input: a wobble of 22, which is about what the page guesses on a phone. The line goes through (100, 400), (500, 400) and (800, 100), in 50 steps a side, and rests for 1 s at the turn.
- Right answer: a corner at (500, 400). The page and README.md both say to rest where you want one. The turn is 45°, its sides are 18 wobbles long, and the page itself finds it larger than the wobble, since "Touch up" will make that corner. README.md's limits on gentle turns are for hurried ones.
- What happened: there's no ring, and the ink is a curve that misses the turn by 11 units. A rest of 5 s does no better.
- It also happened with the mouse, in a window 390 by 800, after a plank that measured 10.3 px and 2°. An octagon 580 across, with a rest of 1 s at each turn, got none of its seven corners. "Touch up" then made all seven.
- With a rest of 1.5 s, turns of up to 34° were missed at a wobble of 9, up to 46° at 22, and up to 56° at 54.

**5. A small shape is inked as a dot at a high Steadiness.**
- Input: a wobble of 4, Steadiness 100%, and 101 points at (500 + 12 cos a, 300 + 12 sin a), for a = 0°, 3.6°, … 360°. That's a circle six wobbles across, such as an eye or an "o".
- Right answer: a ring of ink. It's a shape, and the ticket has a shape "inked as one unbroken outline", "at every Steadiness".
- What happened: every point of its path is (512, 300), so it's a dot on the circle's rim, on the sheet and in the saved picture. At 90% it's under half its width, and at 50% it's a circle.
- The same circle became a dot when drawn with the mouse, after a plank that measured 4.1 px. With a wobble of 2.3, so does one that's nearly nine wobbles across.

**6. In a dark high-contrast theme, the drawing can hardly be seen.**
- Input: have Chromium emulate `forced-colors: active` and a dark scheme, as Windows' contrast themes set them. Open any lines in the first ink, Slate.
- Right answer: the sheet stays paper, as it does in dark mode, and the inks can be told apart.
- What happened: the sheet is black on a black page, with no edge, and Slate is nearly black on it. The five inks and two nibs that aren't chosen are identical empty circles.

**7. With "Click to start, click to stop", a bounce across the sheet's edge counts as two presses.**
- Input: the mouse, in a window 1280 by 800. Click at (100, 500), then at (1003, 500), and 80 ms later at (997, 500). The last two are 5 pixels apart.
- Right answer: one finished line. README.md says that presses within 300 ms count as one, and that a second click ends a line off the sheet too. It works if both are on the sheet.
- What happened: the bounce began another line, which followed the pointer and was inked at the next click.
- The other way round, a click at (997, 300) that bounces to (1003, 300) ends its line at once, and leaves a stub.

**8. The tally calls a corner a sharp turn, though the hand paused there.**
- Input: the line of bug 4. Choose it with "Touch up", and press at (500, 400).
- Right answer: "1 pause, 0 sharp turns". README.md counts a corner that you asked for as a sharp turn "unless the hand paused there".
- What happened: "0 pauses, 1 sharp turn".

### For the owner to decide

- **Small writing is lost at the default settings.** With a wobble of 5, an "N" through (500, 330), (500, 300), (520, 330) and (520, 300), in 30 steps a side with no rest, is inked as one straight slash. So is an "S" of that height. With a wobble of 9, a smooth "S" that's 70 tall and 45 wide gets two sharp corners. Should the pen be good for writing?
- **A dot in another tab makes Clear final.** I cleared 20 lines in one tab, then made a dot in a second and undid it. Neither tab could bring the lines back, though Clear's tip says that Undo does. README.md names this limit.
- **Dragging a chosen line's Steadiness away and back pins it.** After 50%, 55% and 50% in one drag, the line stayed at 50% when the sheet went to 100%. README.md says both that setting it does this, and that a drag that changes nothing isn't a step.
- **Scrolling in the middle of a line draws.** In a window 1280 by 500, one notch of the wheel put a jump of 168 units in the line, though the hand hadn't moved.
- **A bounced press on "Watch a shaky hand try" starts it and stops it,** so nothing seems to happen. One on "Erase" picks the eraser up and puts it down, and the next press would then draw.
- **The eraser lags on a full sheet.** Each move took 0.3 s with 200 lines, and 0.7 s with 500. Most of that was outside the page's script, in a browser with no GPU.
