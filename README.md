# Weave a Fog Net

This is a web page for a science fair, where a visitor designs a net that collects water from fog. A
bamboo frame stands on a misty ridge, over five jars. Droplets catch on the threads that you string,
bead up, and run down the weave. A full jar tips over, and flowers come up wherever water is spilled.
You can put each design through the same minute of fog, and see which one harvests the most.

## Running it

You need Stet, Node 22.15 or later, and a browser that has WebGPU. Run this in the project's folder,
and then open http://127.0.0.1:8080.

    stet run

## An example: comparing two nets

1. Open the page. A spider's web is already up, and about two thirds of the water that it drops is on
   target for the jars.
2. Press **Nets**, and choose **Feathers**.
3. Press **Trial**, and wait about 15 seconds for the result and the board to open.
4. Press **Nets**, choose **Harp**, and press **Trial** again.

Harp's result says "No. 2 of 2", and the board compares the two nets.

| Net | Length | Harvest | Per meter |
|-|-:|-:|-:|
| 1 Feathers | 27.03 m | 17,423 | 645 |
| 2 Harp | 31.17 m | 15,039 | 482 |

Now try to beat them with a net of your own. Long, gentle threads grow drops so heavy that they fall
before they arrive.

## The controls

- **String** (key 1) draws out a thread as you drag. Point at a thread to see the route that its water
  takes.
- **Cut** (key 2) removes the threads that you slash across.
- **Mist** (key 3) breathes thick fog on one place while you hold it there.
- **Shake** (key 4) knocks drops loose.
- **Move** (key 5) drags a knot to a new place.
- **Fog** thickens or clears the fog, and **Nets** starts you from one of five nets or a bare frame.
- **Trial** tries the net that's up, and the trophy opens the board at any time.
- **Undo** is Ctrl+Z, **Redo** is Ctrl+Shift+Z, and Escape ends a drag or a trial.

## The rules: what's proved and what's only tested

Every rule is given here once, under the way in which it's checked. A *piece* is the straight stretch
of thread from one knot to the next, and bends and loose ends count as knots. A drop's size is its
number of droplets.

What's **proved** holds for every input, in a trial as in free play. It covers all five ways in which
the water changes: catching a droplet, taking a step, changing the net, moving a knot and shaking. The
proofs are about the code in site/src/rules, world.stet and loom.stet. It's only tested that the page
passes on what you do to that code, and shows its answers. So are the numbers, such as 130 droplets.

### The water

These rules are **proved**.

- **No droplet is lost or made up.** Those caught always equal those on threads, falling, in jars and
  spilled. No jar holds more than 6,000, and one that isn't upright gains none.
- **In each step, every drop slides if it's heavy enough for the slope, and not otherwise,** unless
  another swallows it first. That takes 10 droplets on an upright thread and 17 at 45°, and nothing
  slides on a level one. A step reports just the slides that it made.
- **A drop that slides from a knot takes the steepest thread down.** It sets off if it's heavy enough
  for any way down.
- **A sliding drop never passes through another.** Drops move one at a time, by no more than their
  radius. Each swallows just those on the stretch of thread that it covered, and those that it touches
  where it stops. It gets all of their water, and the rest stay as they were.
- **A droplet or a drip that lands joins just the drops that it touches,** where the heaviest of them
  is, and again until it touches none. It's never drawn along its thread past a drop that it leaves.
- **A falling drop lands on the first thread in its way,** however near that is, unless it has more
  than 130 droplets. An upright thread catches only those that come down on its top.
- **A falling drop of more than 130 droplets swallows each hanging drop that its center goes through,**
  on any thread and at any speed, and takes no other. The edge of the hanging drop counts. The falling
  one gets all of their water, and keeps its line and its speed. After a step, none is left on the
  stretch that it fell, even one that landed there in that step.
- **A drop leaves the net just when** it has more than 130 droplets, or has at least 56 and can't
  slide, or is within reach of a shake, or is left with no thread, or is swallowed by a falling one.
- **Every drop hangs on a thread that's really in the net.** If its own is cut or knotted, it lands on
  one within 6 mm, which is less than a droplet's width, and falls if there's none.
- **No two drops on the net ever touch,** even on different threads.

These are **only tested**.

- The catch goes up with the fog and the length of thread. The weather starts over each hour.
- Where several ways down are equally steep, a drop's size picks one, so an exactly even fork shares
  its water.
- A drop falls straight down, and doesn't merge with others in the air. One that misses the net ends
  in the jar below or on the ground.
- What a full jar pours out counts as spilled, and so does what falls while it's tipped. "On target"
  and the jars' rates count all that falls in line with a jar, mostly over the last half minute.
- Busy paths keep a wet trace for minutes, in the color of the jar that they lead to. Only spilled
  water grows flowers.
- The route under the pointer and the color of a trace lead where a real drop of 56 droplets goes, if
  it doesn't grow. That drips from any thread that's gentler than about 9°, though a heavier one may
  slide on. At an even fork, the route shows one way.
- Water runs over a net that's at both of its limits, in the thickest fog, and comes to rest.

### Stringing and cutting

These rules are **proved**.

- **Threads meet only at knots,** so no drop can miss one. No two cross or are doubled, and none ends
  in the middle of another, which rules out an overlap too.
- **No two knots are within 6 mm of each other,** even in a tangle, and all are inside the frame.
- **A net has at most 80 meters of thread, in 1,500 pieces.** Its length is the sum of its pieces, each
  measured to a fiftieth of a millimeter.
- **Two lines cross at the same place whichever comes first.**
- **A slash leaves no thread across its path,** even if it goes through a knot.

These are **only tested**.

- A stroke that has room is strung, and may end in midair. It and the old threads stay unbroken, and
  nothing else is added. If there's no room, the page says that the net is full.
- A stroke's end snaps to a knot, or else to the frame, or else to a thread. Midway between the ends of
  two loose threads, it joins the one that was strung first. The frame ends at the dashed line above
  the jars, which is only a mark and holds no water.
- Knots that would be too close become one, and the one that was there first keeps its place. So three
  strokes that cross that closely make one knot, and a stroke that short adds nothing. Nor does a
  stroke between two knots that are already joined by threads within 6 mm of it.
- A thread bends to take in a knot that it misses by up to 3 mm. Except in a tangle, all of its bends
  leave it within 1 cm of where it was drawn.
- The same strokes make the same pieces in any order, so long as they all fit, no end snaps to the net,
  and each end and each crossing is at least 2 cm from every other thread.
- A slash spares the threads that it doesn't meet.

### Moving a knot

These rules are **proved**.

- **A press takes hold of the nearest knot within snapping reach.** A tie goes to the highest, and then
  the leftmost.
- **A held knot stays inside the frame, and snaps to the nearest other knot within half the reach,**
  with the same ties. If the pointer is outside the frame, that's measured from the nearest place
  inside it.
- **The water on a moved piece goes with it.** Each drop arrives whole and at rest, at its share of the
  way along to within a millimeter, and then joins those that it touches. None is knocked off unless
  that makes it too heavy, or its piece is left with no length.
- **A move that's refused leaves the net as it was,** and never reaches the water.

These are **only tested**.

- With no knot to snap to, a held knot snaps to the frame, but never to the middle of a thread.
  Otherwise it goes to the pointer itself, even if the press was a little off it.
- Pointing shows which knot a press would take, and a drag only previews where it would go. While the
  pointer is within snapping reach of the press, the preview stays at the knot, and a release changes
  nothing.
- On release, a move is made if the net has room, and is otherwise refused as a stroke is. Each piece
  that ended at the knot runs unbroken from its other end to the new place, and is knotted and bent as
  a stroke would be. A piece that's left with no length is gone, as if cut. The rest of the net stays.
- Where new knots split a moved piece, its drops stay on it, and not on some thread to one side. They
  follow it even if several changes come in one frame, though the piece may lose its wet trace.

### Undo

It's **proved** that one undo straight after a move that changed the net brings back exactly the net
from before. These rules are **only tested**.

- Every undo and every redo changes the net. Whatever leaves the same pieces is no step to undo, and
  leaves Redo as it was.
- Undo and Redo don't carry water, so a drop that's left with no thread falls.
- Escape or a canceled touch drops the thread or the knot that's being dragged, and changes nothing. A
  slash that's ended by Escape keeps what it has cut, as one step to undo.

### Trials and the board

A trial's result splits the droplets caught into five parts. The *harvest* is what a jar kept, even if
it poured them out later. The others are those *turned away* by a jar that was full or tipped, those
that *missed* every jar, those still *on threads*, and those *falling*. A *leak* is a place where
missed drops last let go of the net.

These rules are **proved**.

- **A trial starts with no water and no mist, with the account at zero, and with its fog at the
  beginning.** No stroke, cut, move, mist or shake affects it.
- **A result's five parts add up to the droplets caught, and its leaks add up to those missed,** as do
  the places that are marked.
- **Two nets count as the same just when they have exactly the same pieces,** and the board never has
  one twice. A net that finishes is added if it's new, and no other entry changes.
- **The board picks its best eight, in order,** by harvest or by harvest per meter. A tie goes to the
  shorter net, and then to the one tried first. The harvest per meter is rounded to the nearest
  droplet, with halves rounded up.

These are **only tested**.

- A trial is a minute of ordinary fog, or 3,600 steps, wherever the slider is. It plays at four times
  the usual speed, and its water goes just as it does in free play. The time of day and the flowers
  carry on.
- The same pieces get the same result, whatever came before or is pressed meanwhile, and at 3, 17 or
  60 frames a second.
- During a trial you can't change the net, the tool or the fog, and pointing shows a route whichever
  tool was chosen. Stop or Escape ends it with no result. Whether it finishes or not, play goes on with
  the water where it is.
- Each droplet goes in the right part. The result also gives the length, the harvest per meter, and the
  net's place by whichever figure the board is ranked by.
- Leaks are marked, more boldly where more was lost. What a heavy drop swept up counts where that drop
  let go, and a leak within 1.5 cm of a larger one is marked with it. The marks go when the net changes
  or another trial starts, and an undo doesn't bring them back.
- A ready-made net has its own name on the board, and the rest are numbered. Choosing a row puts its
  net back. Neither that nor Nets asks first, since both can be undone.
- The result and the board open when a trial finishes, and close when the next one starts. They aren't
  dialogs or popovers, so the net and the keys stay in reach while they're open.

### The page

These rules are **only tested**. The layout is tried for a mouse and a finger, in windows as small as
320 pixels either way.

- The page follows a mouse, a finger and the keys, and ignores a second finger.
- All five tools are wholly on the screen. The result and the board fit too, and scroll if they must.
- With those two closed, the frame and the jars are clear of the toolbar. Each jar's figures are clear
  of it too, and of the caption, the dashed line and each other. The picture shrinks or moves aside
  only if the toolbar would cover some of the frame or a jar.
- The page shows the right figures, and marks where the weaving ends. Where the jars are close
  together, a rate reads "+52/s" and not "+52 a second".
- The picture has the threads, drops, traces, fog, jars, spray and flowers in their places. The shaders
  have only been run on a software GPU.

The rest is scenery. A day and a night pass every five minutes, wet traces and spray hold no droplets,
and the breeze sways only the picture. The glints, the specks on the wind, the changes of light, and
how the dashed line, the leaks, the result and the board look by day and by night were only checked by
eye.

### Where the proofs stop

They say nothing of a call that panics or never ends, and overflows and indexes are checked at run
time. Touching is judged after each slide, so a runner may graze a drop on a neighboring thread, by up
to about 0.4 mm. The claims take the code's word for a drop's radius, for the nearest place on a
thread or in the frame, and for how a drop moves through the air.

They don't say which threads a stroke or a move leaves in the net. So a net that refused every stroke
or move would satisfy them, and so would a move that lost other threads, or a slash that cut
everything. Nor do they say how far a thread is bent.

## Limits

- **A trial has luck in it.** A stub of 2 cm in a corner can change the web's harvest by a tenth. Its
  fog also favors the left: a thread over the first jar harvests 1,082, and one over the last 687.
- **Undo goes back 200 steps.**
- **A reload starts afresh.** Nothing is saved, not even the board.
- **A tangle may bend a thread by up to about 1.6 cm.** That takes four or more strokes that cross
  within a few centimeters, and even then at most one thread in about 5,000 ends up over 1 cm from
  where it was drawn. These figures are measured, on some seven million strokes, and aren't proved.
- **Where four or more strokes nearly meet,** water may still leave an upright for another arm, and
  drawing over a stroke may add pieces.
- **A phone is cramped.** An account of eight digits runs off the screen. On an upright phone, the
  result and the board hide most of the net until they're closed. In any small window, the figures at
  the top may lie over the net, and a jar's own may lie over the jar.
- **Each refused stroke adds another "The net is full" notice.**
- **The tools need a pointer.** The keys choose a tool, but can't use one or show a route.

## Speed

It's tested that a step on a full net takes under a millisecond, as a test counts the work. That's
tried in a trial, and in the thickest fog on long threads and on scribbles of many shapes.

These are the milliseconds that a step was measured to take in Chromium, without drawing, on average
over a net's first minute. A frame has 17.

| Net | Fog | Step |
|-|-|-:|
| 64 upright threads, 79 m | thickest | 0.5 |
| A slanted grid of 1,500 pieces, 80 m | thickest | 0.8 |
| A scribble over the whole frame, 1,468 pieces, 79 m | thickest | 0.6 |
| A scribble over a third of it, 1,500 pieces, 58 m | thickest | 0.5 |
| A scribble the size of a hand, 1,500 pieces, 12 m | thickest | 0.14 |
| The opening web | thickest | 0.2 |
| The opening web | ordinary | 0.1 |

Drops are found by their place, but threads aren't. So if a full net is cleared and put straight back,
its thousands of falling drops take about 60 ms a step until they land. Likewise, a move that takes 60
wet pieces across 11 threads, and so nearly fills the net, pauses the page for up to about 0.7 s.

## The code

It's all in site/src, and each file begins by saying what it's for.

- **The water.** Start with rules/collector.stet, which keeps the account. rules/beads.stet slides and
  merges the drops, rules/grid.stet finds their neighbors, and rules/forks.stet picks the way down.
  world.stet adds the fog, the traces and the meadow.
- **The net.** rules/net.stet has the pieces, within rules/frame.stet. rules/tying.stet knots them
  together, and rules/knots.stet keeps the knots apart. rules/snapping.stet says where the pointer puts
  an end, and rules/moves.stet where a moved knot takes its pieces and their drops. loom.stet is the
  visitor's design, with its history.
- **Trials.** rules/trial.stet counts a trial's water, and rules/board.stet ranks the nets.
- **The page.** app.stet, controls.stet and readout.stet are the page, with trials.stet, panels.stet
  and leaks.stet for its trials. It uses Stet's look, icons, menus, tabs, tooltips, toasts and
  shortcuts, extra/undo, and extra/data_table for the board.
- **The picture.** stage.stet works out where it lies in the window. layout.stet measures the toolbar
  for that, and tells style.css the answer. scene/picture.stet draws everything from far to near.
- **What the claims mean** is spelled out in rules/turns.stet, merges.stet, contacts.stet and
  spacing.stet, and rounding.stet has their lemmas. None of those is ever run. Like the second opinion
  on geometry in rules/helpers.tests, they're kept apart from the code that they check on purpose.

These commands check it. The tests need Chromium, and take a few minutes.

    stet prove
    stet test
