# Weave a Fog Net

A bamboo frame stands on a misty ridge, over five jars. Droplets of fog catch on its threads, bead
up, and run down the weave. Busy paths keep a wet shine for minutes, in the color of the jar that
they lead to. A full jar tips over, flowers come up wherever water is spilled, and a day and a night
pass every five minutes. It's drawn by WebGPU.

    stet run    # serves it on port 8080

- **String** (key 1): drag out a thread, which is knotted to all that it crosses. Point at a thread
  to see where it leads.
- **Cut** (2): slash across threads.
- **Mist** (3): hold to breathe thick fog on one place.
- **Shake** (4): knock drops loose.
- Thicken or clear the fog, start from one of five nets or a bare frame, and undo with Ctrl+Z.

Try to get more of the water on target than the spider's web does, which is about two thirds. Long,
gentle threads grow drops so heavy that they fall before they arrive.

## The rules

These are **proved**, of the code in site/src/rules, which counts in whole numbers. The proofs say
nothing of a call that panics or never ends.

- **No droplet is lost or made up.** Those caught always equal those on threads, falling, in jars and
  spilled. No jar holds more than 6,000.
- **When a drop's turn comes, it slides if it's heavy enough for the slope, and not otherwise.** That
  takes 10 droplets on an upright thread and 17 at 45°, and nothing slides on a level one.
- **A drop that slides from a knot takes the steepest thread down.** It sets off if it's heavy enough
  for any way down.
- **A sliding drop never passes through another.** Drops move one at a time, by no more than their
  radius. After a move, no other drop is left on the stretch that it covered, the rest are where they
  were, and all the water that has gone from them is in the mover.
- **No two drops on the net ever touch,** even on different threads, and **none has more than 130
  droplets.**

These are **only tested**:

- Every drop that might move gets its turn, and hangs on a thread that's really in the net.
- Threads are knotted wherever they cross. Snapping, cutting, shaking and undo work.
- A drop that's too heavy falls, one that can't slide drips at 56 droplets, and each comes down in the
  right place.
- The catch goes up with the fog and the length of thread. Traces, flowers and the rates follow the
  water.
- The page shows the right figures, and the picture has the threads, drops, traces, fog, jars, spray
  and flowers in their places. The shaders have only been run on a software GPU.

The glints, the specks on the wind and the changes of light were only checked by eye.

## What the brief left open

- Where several ways down are equally steep, a drop's size picks one, so an even fork shares its
  water. The route that's shown under the pointer is one of them.
- A falling drop lands on the next thread below, unless it's too heavy for any. Falling drops don't
  merge in the air.
- What a full jar pours out counts as spilled, and so does what falls while it's tipped. "On target"
  and the jars' rates count all that falls in line with a jar, mostly over the last half minute.
- Wet traces and spray hold no droplets, and the breeze sways only the picture.
- A thread may end in midair. A net has at most 80 meters of thread, in 1,500 pieces.
- The weather starts over each hour, and nothing is saved between visits.

## The code

It's all in site/src. Start with rules/collector.stet, which keeps the account, and rules/beads.stet,
which moves the drops. world.stet adds the fog, the traces and the meadow. loom.stet is the visitor's
design, and scene/picture.stet draws everything from far to near. app.stet, controls.stet and
readout.stet are the page.

    stet prove
    stet test    # needs Chromium, and takes over a minute

The page uses Stet's look, icons, menus, tooltips, toasts and shortcuts, and extra/undo. It leaves
extra/data_table, since the figures are one sum and not a table, and dialog, since clearing the net
can be undone and needs no question.
