# Weave a Fog Net

A bamboo frame stands on a misty ridge, over five jars. Droplets of fog catch on its threads, bead
up, and run down the weave. Busy paths keep a wet shine for minutes, in the color of the jar that
they lead to. A full jar tips over, flowers come up wherever water is spilled, and a day and a night
pass every five minutes. It's drawn by WebGPU.

    stet run    # serves it on port 8080

- **String** (key 1): drag out a thread, which is knotted to all that it crosses. Point at a thread
  to see where it leads. Threads snap to the dashed line above the jars and stop there, but the line
  is only a mark, and holds no water.
- **Cut** (2): slash across threads.
- **Mist** (3): hold to breathe thick fog on one place.
- **Shake** (4): knock drops loose.
- **Move** (5): drag a knot, a bend or a loose end to a new place, with its threads and their water.
- Thicken or clear the fog, start from one of five nets or a bare frame, and undo with Ctrl+Z.
  Ctrl+Shift+Z redoes, and Escape drops the thread or the knot that you're dragging. Whatever leaves the
  net with the same pieces is no step to undo, and leaves Redo as it was.

Try to get more of the water on target than the spider's web does, which is about two thirds. Long,
gentle threads grow drops so heavy that they fall before they arrive.

## Knots

Knots, bends and loose ends that come within 6 mm of each other become one knot, by stringing or by
moving. The one that was there first keeps its place, and threads bend by up to 1 cm to reach it. So a
stroke of 6 mm or less adds nothing. Nor does one between two knots that are already joined by threads
within 6 mm of it.

The same strokes make the same net in any order, so long as they all fit, no end snaps to the net, and
each end and each crossing is at least 2 cm from every other thread.

## Moving a knot

A press takes hold of the nearest knot, bend or loose end within snapping reach, and pointing shows
which that is. A tie goes to the highest, and then the leftmost. The drag is only a preview. Escape,
a canceled touch, or a release within snapping reach of the press changes nothing.

- **A held knot snaps** to the nearest other knot, bend or loose end within half the snapping reach,
  with the same ties. Otherwise it snaps to the frame and the dashed line, but never to the middle of
  a thread. It stays inside the frame, and the preview shows where it would go.
- **On release,** each piece that ended there runs straight from its other end to the new place, and
  is knotted to all that it crosses. A piece that's left with no length is gone, as if cut. A move
  that needs more than the net's 80 meters or 1,500 pieces is refused, as a stroke is.
- **The water on a moved piece goes with it.** Each drop keeps its share of the way along, to within
  a millimeter, and starts again from rest. Drops that then touch merge, as they do anywhere, and fall
  if that makes more than 130 droplets. The piece may lose its wet trace.
- **One undo brings back exactly the net from before.** Undo and redo don't carry water, so a drop
  that's left with no thread falls.

## Trials

**Trial** puts the net that's up through a minute of ordinary fog, or 3,600 steps, with the same banks
every time. It starts with no water anywhere and the account at zero, and plays at four times the usual
speed. Meanwhile you can point to see a route, but can't change the net, the tool or the fog. Stop or
Escape ends it with no result. Either way, play goes on with the water where it is.

- **The result** splits the droplets caught into the *harvest*, which a jar kept even if it poured them
  out later, those *turned away* by a jar that was full or tipped, those that *missed* every jar, and
  those still *on threads* or *falling*. It also gives the length, the harvest per meter, and the place
  on the board.
- **Leaks** are marked where missed drops last let go of the net, more boldly where more was lost. What
  a heavy drop swept up counts where that drop let go. The marks go when the net changes or another
  trial starts.
- **The board** keeps each net that has finished a trial, once, and shows the best eight by harvest or
  by harvest per meter. A tie goes to the shorter net, and then to the one tried first. Two nets are the
  same if they have the same pieces, in whatever order they were strung. A ready-made net has its own
  name, and the rest are numbered. Choose a row to put its net back.

The result and the board open when a trial finishes, and close when the next one starts. The trophy
button opens the board at any time.

## Limits

- **A tangle may bend a thread by up to about 1.6 cm.** Its knots still keep their 6 mm apart. That
  takes four or more strokes that cross within a few centimeters, and even then at most one thread in
  about 5,000 ends up over 1 cm from where it was drawn. These figures are measured, on some seven
  million strokes, and aren't proved.
- **Where four or more strokes nearly meet,** water may still leave an upright for another arm, and
  drawing over a stroke may add pieces.
- **A trial has luck in it.** A stub of 2 cm in a corner can change the web's harvest by a tenth. Its
  fog also favors the left: a thread over the first jar harvests 1,082, and one over the last 687.
- **Undo goes back 200 steps.**
- **A phone is cramped.** An account of eight digits runs off the screen. On an upright phone, the
  result and the board hide most of the net until they're closed.
- **Each refused stroke adds another "The net is full" notice.**
- **A reload starts afresh.** Nothing is saved, not even the board.
- **The tools need a pointer.** The keys choose a tool, but can't use one or show a route.

## The rules

These rules are **proved**, in a trial as in free play. They cover all five ways in which the water
changes: catching a droplet, taking a step, changing the net, moving a knot and shaking. The proofs are
about the code in site/src/rules, world.stet and loom.stet. It's only tested that the page passes on
what you do to that code, and shows its answers. So are the numbers below, such as 130 droplets.

- **No droplet is lost or made up.** Those caught always equal those on threads, falling, in jars and
  spilled. No jar holds more than 6,000, and one that isn't upright gains none.
- **In each step, every drop slides if it's heavy enough for the slope, and not otherwise,** unless
  another swallows it first. That takes 10 droplets on an upright thread and 17 at 45°, and nothing
  slides on a level one. A step reports just the slides that it made.
- **A drop that slides from a knot takes the steepest thread down.** It sets off if it's heavy enough
  for any way down.
- **Threads meet only at knots,** so no drop can miss one. No two cross or are doubled, and none ends
  in the middle of another, which rules out an overlap too. A net has at most 80 meters of thread, in
  1,500 pieces.
- **No two knots, bends or loose ends are within 6 mm of each other,** even in a tangle, and all are
  inside the frame.
- **A sliding drop never passes through another.** Drops move one at a time, by no more than their
  radius. Each swallows just those on the stretch of thread that it covered, and those that it touches
  where it stops. It gets all of their water, and the rest stay as they were.
- **A droplet or a drip that lands joins just the drops that it touches,** where the heaviest of them
  is, and again until it touches none. It's never drawn along its thread past a drop that it leaves.
- **A falling drop lands on the first thread in its way,** however near that is, unless it has more
  than 130 droplets. An upright thread catches only those that come down on its top.
- **A falling drop of more than 130 droplets swallows each hanging drop that its center goes through,**
  on any thread and at any speed, and takes no other. The edge of the hanging drop counts. The falling
  one gets all of their water, and keeps its line and its speed. After a step, none is left on the
  stretch that it fell, even one that landed there in that step.
- **A drop leaves the net just when** it has more than 130 droplets, or has at least 56 and can't
  slide, or is within reach of a shake, or is left with no thread, or is swallowed by a falling one.
- **Every drop hangs on a thread that's really in the net.** If its own is cut or knotted, it lands on
  one within 6 mm, which is less than a droplet's width, and falls if there's none.
- **No two drops on the net ever touch,** even on different threads.
- **A slash leaves no thread across its path,** even if it goes through a knot.
- **The water on a moved piece goes with it.** Each drop arrives whole and at rest, at its share of the
  way along to within a millimeter, and then joins those that it touches. None is knocked off unless
  that makes it too heavy, or its piece is left with no length. Where new knots split the piece, it's
  only tested that the drop stays on that piece, and not on some thread to one side.
- **One undo straight after a move that changed the net brings back exactly the net from before,** and
  a refused move leaves the net as it was.
- **Move takes hold of the nearest knot within reach,** with ties going to the highest and then the
  leftmost. The knot's new place is inside the frame, and is the nearest other knot if one is within
  half the reach. Where it goes otherwise is only tested.
- **A result's five parts add up to the droplets caught, and its leaks add up to those missed,** as do
  the places that are marked. Which part a droplet goes in, and where it leaks, are only tested.
- **A trial starts with no water and no mist, and with its fog at the beginning.** No stroke, cut,
  move, mist or shake affects it. It's only tested that it ignores the fog slider, and that the whole
  result repeats.
- **Two nets count as the same just when they have exactly the same pieces,** and the board never has
  one twice. A net that finishes is added if it's new, and no other entry changes. Two lines cross
  at the same place whichever comes first. It's only tested that whole strokes make the same pieces in
  any order.
- **The board picks its best eight, in order,** with ties going to the shorter net and then the earlier.
  The harvest per meter is rounded to the nearest droplet, halves up.

**Where the proofs stop.** They say nothing of a call that panics or never ends, and overflows and
indexes are checked at run time. Touching is judged between moves, so a runner may graze a drop on a
neighboring thread, by up to about 0.4 mm. The claims take the code's word for a drop's radius, for
the nearest place on a thread, and for how a drop moves through the air. They don't say which threads
a stroke or a move leaves in the net. So a net that refused every stroke or move would satisfy them,
and so would a move that lost other threads, or a slash that cut everything. Nor do they say how far a
thread is bent.

These are **only tested**:

- A stroke that has room is strung. It and the old threads stay unbroken, and nothing else is added.
  Except in a tangle, they stay within 1 cm of where they were drawn. An end that misses a thread by
  up to 3 mm is knotted to it. Three strokes that cross within 6 mm make one knot.
- A move that has room is made, and only on release. Its pieces run unbroken to the new place, and bend
  no more than strokes do. The rest of the net stays, and the water follows even if several changes
  come in one frame. Pointing and dragging show what would be moved, and where.
- Snapping works, and a slash spares the threads that it doesn't meet.
- Every undo and every redo changes the net. They go through just the nets whose pieces differed.
- A drop falls straight down, and one that misses the net ends in the jar below or on the ground.
- The route under the pointer, and the color of a trace, lead where a real drop goes.
- Water runs over a net of exactly 80 meters in 1,500 pieces, in the thickest fog, and comes to rest.
- A step on a full net in the thickest fog takes under a millisecond, as a test counts the work. That's
  tried on long threads, and on scribbles of many shapes.
- The catch goes up with the fog and the length of thread. Traces, flowers and the rates follow the
  water.
- Strokes that keep 2 cm apart, as above, make the same pieces in any order. The same pieces get the
  same result, whatever came before or is pressed meanwhile, and at 3, 17 or 60 frames a second. A
  trial's water goes just as it does in free play.
- A trial lasts 3,600 steps and about 15 seconds, and takes under a millisecond a step on a full net.
- Nets get the right names and places, rows put them back, and the marks come and go when they should.
  The result and the board fit windows as small as 320 pixels either way, where they scroll.
- The page follows a mouse, a finger and the keys, ignores a second finger, strings and moves nothing
  after Escape or a canceled touch, and says when the net is full.
- All five tools are wholly on the screen, for a mouse or a finger, in windows as small as 320 pixels
  either way.
- In such windows, with the result and the board closed, the frame and the jars are clear of the
  toolbar. Each jar's figures are clear of it too, and of the caption, the dashed line and each other.
  The picture shrinks or moves aside only if the toolbar would cover some of the frame or a jar.
- The page shows the right figures, and marks where the weaving ends, in windows as small as 320
  pixels either way. The picture has the threads, drops, traces, fog, jars, spray and flowers in their
  places. The shaders have only been run on a software GPU.

The glints, the specks on the wind, the changes of light, and how that mark, the leaks, the result and
the board look by day and by night were only checked by eye.

## Speed

These are the milliseconds that a step takes in Chromium, without drawing, on average over a net's
first minute. A frame has 17. Both columns are from one machine, before and after the drops were
found by their place.

| Net | Fog | Before | After |
|-|-|-:|-:|
| 64 upright threads, 79 m | thickest | 13.7 | 0.5 |
| A slanted grid of 1,500 pieces, 80 m | thickest | 9.7 | 0.8 |
| A scribble over the whole frame, 1,468 pieces, 79 m | thickest | 8.3 | 0.6 |
| A scribble over a third of it, 1,500 pieces, 58 m | thickest | 3.8 | 0.5 |
| A scribble the size of a hand, 1,500 pieces, 12 m | thickest | 0.17 | 0.14 |
| The opening web | thickest | 1.9 | 0.2 |
| The opening web | ordinary | 0.8 | 0.1 |

The smallest scribble holds few drops, so it had little to gain. Threads aren't found by their
place, so if a full net is cleared and put straight back, its thousands of falling drops take about
60 ms a step until they land. Likewise, a move that takes 60 wet pieces across 11 threads, and so
nearly fills the net, pauses the page for about 0.7 s.

## What the brief left open

- Where several ways down are equally steep, a drop's size picks one, so a fork that's exactly even
  shares its water.
- Routes and colors follow a drop of 56 droplets that doesn't grow. It drips from any thread that's
  gentler than about 9°, though a heavier one may slide on. At an even fork, the route shows one way.
- Falling drops don't merge in the air.
- What a full jar pours out counts as spilled, and so does what falls while it's tipped. "On target"
  and the jars' rates count all that falls in line with a jar, mostly over the last half minute.
- Wet traces and spray hold no droplets, and the breeze sways only the picture.
- A thread may end in midair, and bends to take in a knot that it misses by up to 3 mm.
- The weather starts over each hour.
- A trial starts the banks of fog over, but the time of day and the flowers carry on.
- A held knot goes to the pointer itself, even if the press was a little off it. While the pointer is
  within reach of the press, the preview stays at the knot, since a release there would change nothing.
  If the pointer is outside the frame, snapping is measured from the nearest place inside it.
- Where the jars are close together, a rate reads "+52/s" and not "+52 a second". In a small window,
  the figures at the top may lie over the net, and a jar's own may lie over the jar.
- In a trial, pointing shows a route whichever tool was chosen.
- A leak within 1.5 cm of a larger one is marked with it, or its mark would be hidden. Undoing a change
  doesn't bring the marks back.
- A net's exact length is the sum of its pieces, each measured to a fiftieth of a millimeter.
- The result gives the net's place by whichever figure the board is ranked by.

## The code

It's all in site/src. Start with rules/collector.stet, which keeps the account, and rules/beads.stet,
which moves the drops and finds their neighbors by rules/grid.stet. rules/net.stet ties the knots, and
rules/spacing.stet keeps them apart. rules/moves.stet says where a moved knot takes its pieces and
their drops. world.stet adds the fog, the traces and the meadow.
loom.stet is the visitor's design, and scene/picture.stet draws everything from far to near.
rules/trial.stet counts a trial's water, and rules/board.stet ranks the nets.
app.stet, controls.stet and readout.stet are the page, with trials.stet, panels.stet and leaks.stet
for its trials. layout.stet measures the toolbar, and stage.stet fits the picture around it.

What the claims mean is spelled out in rules/turns.stet, merges.stet and contacts.stet, and
rounding.stet has their lemmas. None of those is ever run.

    stet prove
    stet test    # needs Chromium, and takes a few minutes

The page uses Stet's look, icons, menus, tabs, tooltips, toasts and shortcuts, extra/undo, and
extra/data_table for the board. The account and a result are each one sum, and not a table. It leaves
dialog, since clearing the net can be undone and needs no question, and the net and the keys have to
stay in reach while the result and the board are open. It leaves the menus' popover for those two as
well, since it would close at a touch of the net.
