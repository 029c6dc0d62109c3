// The visitor's trials: the one that's under way, and what came of those that finished.
import ./rules/net { Net }
import ./rules/trial
import ./world { World, steps_a_second }

// A trial plays this many times as fast as free play.
pub const speed = 4

// The world hears of a trial on the frame after it's asked for.
type Phase = idle | asked_for | under_way

var phase = Phase.idle
var steps_left = 0

pub live is_running = @phase != :idle
pub live seconds_left = @steps_left.ceil_div(speed * steps_a_second)

pub fn start() { (@phase, @steps_left) = (:asked_for, trial.steps) }

pub fn stop() { @phase = :idle }

pub fn apply_to(edit world: World, woven: Net) {
  match @phase {
    :idle => world.stop_trial()
    :asked_for => {
      world.begin_trial(woven)
      @phase = :under_way
    }
    :under_way => @steps_left = world.trial?.steps_left else panic("the trial hasn't finished")
  }
}
