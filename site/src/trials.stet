// The visitor's trials: the one that's under way, and what came of those that finished.
import ./patterns { Pattern }
import ./rules/board { Board, Measure }
import ./rules/net { Net }
import ./rules/trial { Leak, Outcome }
import ./world { World, steps_a_second }

// A trial plays this many times as fast as free play.
pub const speed = 4

// The world hears of a trial on the frame after it's asked for.
type Phase = idle | asked_for | under_way

var phase = Phase.idle
var steps_left = 0

pub live is_running = @phase != :idle
pub live seconds_left = @steps_left.ceil_div(speed * steps_a_second)

// `entry` is the net's index on the board.
pub data Finish { outcome: Outcome, entry: Int }

pub var shown_result: Finish? = none
pub var leaks: List<Leak> = []
var leaky_net = Net()
pub var board = Board()
pub var measure = Measure.harvest
pub var shows_board = false

pub fn start() {
  (@phase, @steps_left) = (:asked_for, trial.steps)
  (@shown_result, @shows_board, @leaks) = (none, false, [])
}

pub fn stop() { @phase = :idle }

pub fn apply_to(edit world: World, woven: Net) {
  match @phase {
    :idle => world.stop_trial()
    :asked_for => {
      world.begin_trial(woven)
      @phase = :under_way
    }
    :under_way => @steps_left = world.trial?.steps_left else panic("the trial hasn't finished")
  }
}

pub fn finish(outcome: Outcome, tried: Net) {
  @phase = :idle
  entry = @board.enter(tried, outcome.harvest, Pattern.matching(tried)?.label)
  (@shown_result, @shows_board) = (Finish { outcome, entry }, true)
  (@leaks, @leaky_net) = (outcome.places(), tried)
}

// The marks go as soon as the net changes, and an undo doesn't bring them back.
pub fn follow(woven: Net) {
  if not @leaks.is_empty() and not woven.is_same_as(@leaky_net) { @leaks = [] }
}

pub fn close_result() { @shown_result = none }
pub fn toggle_board() { @shows_board = not @shows_board }
pub fn rank_by(chosen: Measure) { @measure = chosen }
