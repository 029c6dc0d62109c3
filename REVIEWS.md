# Reviews

## 2027-01-08, of 067ddd4

Places are in pixels from the window's top left corner, with a mouse in a window of 1920 by 1080.

### Bug: the order of two crossing strokes changes the result, and the board lists the net twice

1. Choose Bare frame. String (737, 400) to (850, 708), and then (850, 400) to (737, 708). That's an X
   with one foot over the second jar. Run a trial.
2. Choose Bare frame again, string the same two strokes in the other order, and run a trial.

**The right answer** is the same result twice, and one row on the board. README.md says that a net gets
the same result in whatever order it was strung, and that the board keeps each net once. The trial is
there to compare designs fairly, and a visitor can't see any difference between these two.

**The built page** gave "Design 1" a harvest of **182** with 1,069 missed, and "Design 2" a harvest of
**1,085** with 224 missed. Both are 1.41 m and caught 1,383. The board has two rows, whose pictures put
the knot 0.02 mm apart. README.md also says that an even fork shares its water, and this one doesn't.

It isn't rare. Of 300 random sketches of five strokes, 254 counted as another net when they were strung
in reverse, though snapping may account for some. A lopsided X differs less: (600, 200) to (1200, 650)
with (1100, 150) to (740, 700) harvests 1,617 one way and 1,561 the other.

### For the owner to decide

- **A moved end can look joined to another end when it isn't.** Move doesn't snap to knots, and ends
  that nearly meet aren't tied. String (950, 500) to (1050, 620), and (1100, 650) to (1160, 708). Move
  the first one's lower end to (1100, 650), and the harvest is 406. Move it to (1099, 649), 3 mm short,
  and it's 160.
- **On a small touch screen, the toolbar hides the jars.** At 480 by 320 it covers all five, and the
  caption "Weaving ends here". The dashed line runs through the jars' rates. The jars' figures overlap
  the caption at 360 by 360 and 540 by 400 too. With a mouse, they didn't at any size that I tried.
- **A stroke that adds nothing can still be a step to undo.** String a cross and a third thread, undo
  the third, and draw over one stroke of the cross from end to end. The net is as it was, but Redo can
  no longer bring the third back, and the next Undo seems to do nothing.
- **Undo goes back 200 steps,** which README.md doesn't say. After 201 moves, the first stays for good.

### What else I tried, and found sound

- The built page in Chromium, by mouse, touch and keys: the ticket's cases 1 and 6, Escape with the
  focus in several places, a release outside the window, a second finger, a canceled touch, trials of
  all five nets, and putting a row back and undoing that.
- 493 sizes of window, by mouse and by touch. Every control was wholly on the screen in each.
- 240 random sessions of moves, strokes, cuts and undos on wet nets, with about 7,000 moves. Nothing
  panicked or hung, the account added up, and no carried drop was more than 6 mm off its piece's line.
- Every knot of the five ready-made nets moved to four places, and fans of up to 39 threads pulled flat.
- The proved rules, as the page's JavaScript, after random moves: the account, the steepest way, no
  touching drops, no missing knots, and an exact undo.
- A move of 45 wet pieces across 14 threads, which paused Chromium for 0.75 s, much as README.md says.

## 2027-01-08, a second review, of fd066cb

The code hasn't changed since the review above, so its bug is still there. Places are as they are there.

### Bug: where three threads meet, water passes up an upright thread for a gentler one

**By stringing.**

1. Choose Bare frame, and turn the fog right down. String (1150, 170) to (768, 648), then an upright
   from (960, 130) to (960, 708), and then (820, 260) to (1100, 560). That's a star of six arms, which
   the picture shows meeting at one knot.
2. Choose Mist, and tap the top of the upright, at (960, 150), every second or two.

**The right answer** is that the water runs straight down into the middle jar. SPEC.md says that a
sliding drop takes the steepest downward thread at every knot, and nothing is steeper than an upright.

**In the built page,** every drop turned off at the hub, down the arm that slopes at 51°. After 60 taps
the second jar had gained **2,157** droplets, and the middle jar **none**. The route and the wet trace
go the same way. With the last stroke one pixel to the left or right, the middle jar got all 2,225.

**By moving.**

1. On a bare frame with no fog, string (758, 201) to (1081, 423), (1160, 203) to (840, 423), and an
   upright from (960, 500) to (960, 708).
2. Move the upright's top to (960, 340), which is the pixel nearest to where the other two cross.
3. Tap with Mist at (730, 180), by the top of the left arm.

The water should go down the upright, which is knotted to the cross. It ran on down the arm that slopes
at 35°, and **985** droplets were spilled, with **none** in any jar. If the upright is strung from
(960, 340) and not moved there, the middle jar gets 950, and none is spilled.

The proved rule isn't broken, since the board's pictures show that each hub is really several knots:
three within 5 mm in the star, and two that are 1 mm apart in the cross. But no visitor can see that,
and the drops are far wider. It shows in Move too. Dragging the star's hub from (960, 409) to
(1100, 409) takes only two of its six arms, and draws out two new threads of 30 cm.

By the routes, it happened in 714 of 2,000 such moves to the nearest pixel. With an upright and other
strokes aimed within a few pixels of one point on it, it happened in about 1 star in 200 of three
strokes, 1 in 50 of four, and 1 in 8 of nine. It never did in 40,000 sketches of unaimed strokes, or
with an upright strung through a ready-made net.

### For the owner to decide

- **On a phone, the account runs off the screen after some hours.** At 320, 360 and 390 pixels wide, it
  fit after three hours of the opening web. After six, "spilled" was 15,374,134, and its last digits
  were cut off. A trial or a reload clears it.
- **"The net is full" piles up.** Each refused stroke adds another notice. At 1280 by 720, eight of
  them covered the right edge of the net, until they went by themselves.

### What else I tried, and found sound

- 21,000 random sessions of up to 60 strokes and moves, on a native build of the rules and the loom,
  with water in 2,000 of them. They had stars, overlaps, small tangles and ends moved onto knots.
  Nothing panicked or hung, and no stroke was refused on a net that was well short of its limits.
- Six hours of the built page, on a fast clock. The account added up, the memory stayed level, and the
  web's trial then gave just what it does after a reload.
- A crash of the GPU in a trial. The result was the same, and drawing began again.
- The keys with the focus on the slider, the board and a button that's just been disabled, and with Caps
  Lock and a Russian layout. Also a double click on Stop, and a long press of a finger.
- Lattices too gentle to slide on, of up to 78 m, where no stroke or cut took over 0.1 s. Clearing a
  nearly full net and putting it straight back slowed the page for under a second.
