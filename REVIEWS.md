# Reviews

## 2027-01-08, of 067ddd4

Places are in pixels from the window's top left corner, with a mouse in a window of 1920 by 1080.

### Bug: the order of two crossing strokes changes the result, and the board lists the net twice

1. Choose Bare frame. String (737, 400) to (850, 708), and then (850, 400) to (737, 708). That's an X
   with one foot over the second jar. Run a trial.
2. Choose Bare frame again, string the same two strokes in the other order, and run a trial.

**The right answer** is the same result twice, and one row on the board. README.md says that a net gets
the same result in whatever order it was strung, and that the board keeps each net once. The trial is
there to compare designs fairly, and a visitor can't see any difference between these two.

**The built page** gave "Design 1" a harvest of **182** with 1,069 missed, and "Design 2" a harvest of
**1,085** with 224 missed. Both are 1.41 m and caught 1,383. The board has two rows, whose pictures put
the knot 0.02 mm apart. README.md also says that an even fork shares its water, and this one doesn't.

It isn't rare. Of 300 random sketches of five strokes, 254 counted as another net when they were strung
in reverse, though snapping may account for some. A lopsided X differs less: (600, 200) to (1200, 650)
with (1100, 150) to (740, 700) harvests 1,617 one way and 1,561 the other.

### For the owner to decide

- **A moved end can look joined to another end when it isn't.** Move doesn't snap to knots, and ends
  that nearly meet aren't tied. String (950, 500) to (1050, 620), and (1100, 650) to (1160, 708). Move
  the first one's lower end to (1100, 650), and the harvest is 406. Move it to (1099, 649), 3 mm short,
  and it's 160.
- **On a small touch screen, the toolbar hides the jars.** At 480 by 320 it covers all five, and the
  caption "Weaving ends here". The dashed line runs through the jars' rates. The jars' figures overlap
  the caption at 360 by 360 and 540 by 400 too. With a mouse, they didn't at any size that I tried.
- **A stroke that adds nothing can still be a step to undo.** String a cross and a third thread, undo
  the third, and draw over one stroke of the cross from end to end. The net is as it was, but Redo can
  no longer bring the third back, and the next Undo seems to do nothing.
- **Undo goes back 200 steps,** which README.md doesn't say. After 201 moves, the first stays for good.

### What else I tried, and found sound

- The built page in Chromium, by mouse, touch and keys: the ticket's cases 1 and 6, Escape with the
  focus in several places, a release outside the window, a second finger, a canceled touch, trials of
  all five nets, and putting a row back and undoing that.
- 493 sizes of window, by mouse and by touch. Every control was wholly on the screen in each.
- 240 random sessions of moves, strokes, cuts and undos on wet nets, with about 7,000 moves. Nothing
  panicked or hung, the account added up, and no carried drop was more than 6 mm off its piece's line.
- Every knot of the five ready-made nets moved to four places, and fans of up to 39 threads pulled flat.
- The proved rules, as the page's JavaScript, after random moves: the account, the steepest way, no
  touching drops, no missing knots, and an exact undo.
- A move of 45 wet pieces across 14 threads, which paused Chromium for 0.75 s, much as README.md says.
