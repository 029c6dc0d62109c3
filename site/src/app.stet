// The page: it steps the world 60 times a second, and draws it on each frame.
import browser
import gpu
import graphics
import widgets/toasts
import widgets/tooltips
import ./controls
import ./layout
import ./leaks
import ./panels
import ./readout
import ./scene/picture
import ./trials
import ./world { World, steps_a_second }

// The net has been out in the fog for this many seconds when the visitor arrives.
const head_start = 36

var screen: HTMLCanvasElement? = none
var has_gpu: Bool? = none

// A browser may take its GPU away, as after a long sleep, and then have none for a while.
task find_gpu {
  loop {
    @has_gpu = await gpu.start()
    if @has_gpu == true {
      await gpu.lost()
      @has_gpu = none
    }

    await sleep(2s)
  }
}

// The world keeps nothing on the GPU, so it carries on while that's away.
task play {
  run while @screen is some(canvas)

  var world = World(controls.loom.net)
  world.run_for(head_start)
  var last_frame = await Window.next_frame(), steps_due = 0.25, next_reading = 0.0
  loop {
    now = await Window.next_frame()

    // Steps are all the same length. A hidden tab gets no frames, so the gap is limited.
    speed = F64(if trials.is_running { trials.speed } else { 1 })
    steps_due =
      min(steps_due + (now - last_frame) / 1000 * steps_a_second * speed, 6 * speed + 0.25)
    last_frame = now
    controls.apply_to(edit world)
    while steps_due >= 1 {
      steps_due -= 1
      if world.step() is some(outcome) {
        // The rest of this frame's steps were due at a trial's speed, so they aren't taken.
        trials.finish(outcome, world.collector.net)
        (steps_due, next_reading) = (0.25, now)
      }
    }

    // Figures that changed on every frame would be a blur.
    if now >= next_reading {
      readout.update(world)
      next_reading = now + 190
    }

    if @has_gpu == true {
      graphics.resize_to_display(canvas)
      picture.draw(canvas, world, controls.loom, layout.viewport.fit)
    }
  }
}

view Page() {
  <layout.Main class="dark" on.keydown={controls.press_key(event)}>
    <canvas
      role="img"
      aria-label="A net on a misty ridge. Drops of fog run down its threads and fall into five jars."
      on.mount={
        @screen = element
        layout.follow(element)
      }
      on.pointerdown={controls.press(event)}
      on.pointermove={controls.track(event)}
      on.pointerup={controls.release(event)}
      on.pointercancel={controls.leave(event)}
      on.pointerleave={controls.leave(event)}
    ></canvas>
    <p class="boundary">"Weaving ends here"</p>
    <leaks.LeakMarks/>
    <header class="masthead">
      <hgroup>
        <h1>"Weave a Fog Net"</h1>
        if trials.is_running {
          <p role="timer">
            "On trial: " <b>"{trials.seconds_left.with_noun("second", "seconds")} left"</b>
          </p>
        } else {
          <p>{controls.hint(controls.loom.tool)}</p>
        }
        if trials.shown_result is none { <leaks.LeakKey/> }
      </hgroup>
      <readout.Account/>
      <readout.Score/>
    </header>
    if @has_gpu == false { <p class="notice">"This page needs WebGPU."</p> }
    <div class="foreground">
      <readout.JarLabels/>
      <div class="dock"><panels.Panels/><controls.Toolbar/></div>
    </div>
    <toasts.ToastList/>
    // A tooltip would take the Escape that's meant to stop a trial.
    if not trials.is_running { <tooltips.Tooltips/> }
  </layout.Main>
}
