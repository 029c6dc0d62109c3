// What the visitor can do: the pointer, the keys and the toolbar.
import icons { Icon }
import widgets/menus
import widgets/shortcuts { Command }
import widgets/toasts
import ./layout
import ./loom { Hand, Loom, Tool }
import ./patterns { Pattern }
import ./rules/net { Net }
import ./stage { Viewport }
import ./trials
import ./world { World }

pub var loom = Loom(Pattern.web.weave())
var fog_percent = 100

// Brings the world up to date with all that the visitor has done since the last frame.
pub fn apply_to(edit world: World) {
  trials.apply_to(edit world, @loom.net)
  for made in @loom.take_moves() { world.move_knot(made) }
  world.restring(@loom.net)
  world.thickness = F32(@fog_percent) / 100
  touch = @loom.take_touch() else return
  match @loom.tool {
    :mist => world.breathe_on(touch)
    :shake => world.shake(touch)
    :string | :cut | :move => {}
  }
}

task follow_the_net {
  restart on @loom.net.threads

  trials.follow(@loom.net)
}

fn start_trial() {
  @loom.let_go()
  trials.start()
}

pub fn start_from(woven: Net) {
  if not trials.is_running { @loom.start_from(woven) }
}

// In a small window, the board may open below the result and out of sight. The focus scrolls to it.
fn toggle_board() {
  trials.toggle_board()
  if trials.shows_board { Window.focus("board") }
}

// ## The pointer

// While one finger is down, any others are ignored.
var pressed_by: Int? = none

fn hand_for(event: PointerEvent) -> Hand {
  viewport = Viewport(event.width, event.height, fit: layout.viewport.fit)
  Hand {
    at: stage.to_point(viewport.place_at(event.x, event.y)),
    reach: stage.units(viewport.in_spans(if event.touch { 14 } else { 10 })),
  }
}

pub fn press(event: PointerEvent) {
  if event.button != 0 or (@pressed_by else event.id) != event.id { return }
  @pressed_by = event.id
  if trials.is_running { @loom.track(hand_for(event)) } else { @loom.press(hand_for(event)) }
}

pub fn track(event: PointerEvent) {
  if (@pressed_by else event.id) == event.id { @loom.track(hand_for(event)) }
}

pub fn release(event: PointerEvent) {
  if @pressed_by != event.id { return }
  @pressed_by = none
  if not @loom.release() {
    toasts.show("The net is full. Cut some threads to make room.", kind: :warning)
  }
}

pub fn leave(event: PointerEvent) {
  if (@pressed_by else event.id) != event.id { return }
  @pressed_by = none
  @loom.leave()
}

// ## The keys

type Order = choose(Tool) | undo | redo | cancel

const commands: List<Command<Order>> = [
  Command { id: :choose(:string), label: "String", keys: "1" },
  Command { id: :choose(:cut), label: "Cut", keys: "2" },
  Command { id: :choose(:mist), label: "Mist", keys: "3" },
  Command { id: :choose(:shake), label: "Shake", keys: "4" },
  Command { id: :choose(:move), label: "Move", keys: "5" },
  Command { id: :undo, label: "Undo", keys: "mod+z" },
  Command { id: :redo, label: "Redo", keys: "mod+shift+z" },
  Command { id: :cancel, label: "Drop the thread or the knot, or stop the trial", keys: "escape" },
]

var listener = shortcuts.Listener()

pub fn press_key(event: KeyEvent) {
  order = @listener.press(event, commands) else return
  if trials.is_running {
    if order == :cancel { trials.stop() }
    return
  }

  match order {
    :choose(tool) => @loom.choose(tool)
    :undo => @loom.undo()
    :redo => @loom.redo()
    :cancel => @loom.let_go()
  }
}

// ## The toolbar

pub table hint(tool: Tool) -> Str {
  :string => "Drag to string a thread, and lead the water to a jar."
  :cut    => "Slash across threads to cut them."
  :mist   => "Hold to breathe thick mist on the net."
  :shake  => "Brush the net to shake its drops loose."
  :move   => "Drag a knot, a bend or a loose end to move it."
}

pub view Toolbar() {
  <div class="toolbar">
    <div class="segmented" role="group" aria-label="Tool">
      <ToolButton tool={:string} keys="1"><Icon name={icons.spline}/>"String"</ToolButton>
      <ToolButton tool={:cut} keys="2"><Icon name={icons.scissors}/>"Cut"</ToolButton>
      <ToolButton tool={:mist} keys="3"><Icon name={icons.cloud_fog}/>"Mist"</ToolButton>
      <ToolButton tool={:shake} keys="4"><Icon name={icons.hand}/>"Shake"</ToolButton>
      <ToolButton tool={:move} keys="5"><Icon name={icons.move}/>"Move"</ToolButton>
    </div>
    <label class="fog">
      "Fog"
      <input
        type="range"
        min="0"
        max="250"
        step="10"
        disabled={trials.is_running}
        value={edit @fog_percent}
      />
    </label>
    <menus.Menu class="ghost" disabled={trials.is_running}>
      view label() { <Icon name={icons.waypoints}/>"Nets" }
      for pattern in Pattern.all {
        <menus.MenuItem on.click={start_from(pattern.weave())}>{pattern.label}</menus.MenuItem>
      }
    </menus.Menu>
    if trials.is_running {
      <button class="trial" autofocus on.click={trials.stop()}>
        <Icon name={icons.square}/>"Stop"
      </button>
    } else {
      <button
        class="trial primary"
        disabled={@loom.net.threads.is_empty()}
        on.click={start_trial()}
      >
        <Icon name={icons.timer}/>"Trial"
      </button>
    }
    <button
      class="ghost icon"
      aria-label="Board"
      data-tip="Board of the best nets"
      aria-pressed={trials.shows_board}
      on.click={toggle_board()}
    >
      <Icon name={icons.trophy}/>
    </button>
    <button
      class="ghost icon"
      aria-label="Undo"
      data-tip="Undo"
      disabled={trials.is_running or not @loom.history.can_undo()}
      on.click={@loom.undo()}
    >
      <Icon name={icons.undo_2}/>
    </button>
    <button
      class="ghost icon"
      aria-label="Redo"
      data-tip="Redo"
      disabled={trials.is_running or not @loom.history.can_redo()}
      on.click={@loom.redo()}
    >
      <Icon name={icons.redo_2}/>
    </button>
  </div>
}

view ToolButton(tool: Tool, keys: Str, children: view()) {
  <button
    aria-pressed={@loom.tool == tool}
    data-tip={hint(tool)}
    data-tip-keys={keys}
    disabled={trials.is_running}
    on.click={@loom.choose(tool)}
  >
    children()
  </button>
}
