// The visitor's design, and what their hand is doing to it.
import extra/undo { History }
import ./rules/moves { MadeMove, Move }
import ./rules/net { Net, have_same_pieces }
import ./rules/snapping { snap_end, snap_held }
import ./rules/thread { Point }

pub type Tool = string | cut | mist | shake | move

// `reach` is how near the hand has to come to a thing, which depends on the size of the window.
pub data Hand { at: Point, reach: Int }

// A whole drag is one step of the history, so it keeps the net that it began with. `knot` is the
// one that Move has taken hold of.
type Drag { start: Point, before: Net, knot: Point? }

pub type Loom {
  pub readonly net: Net,
  pub readonly tool: Tool = :string,
  pub readonly hand: Hand? = none,
  pub readonly history: History<Net>,
  drag: Drag? = none,
  unseen_press: Point? = none,
  unseen_moves: List<MadeMove> = [],
}
  claim @history.max_steps >= 1

pub fn Loom.new(take net: Net) -> Loom { Loom { net, history: History<Net>.new(max_steps: 200) } }

pub fn Loom.is_pressed(self) -> Bool { @drag is not none }

// Where the hand is pressing. A tap can begin and end between two frames, and still counts once.
pub fn Loom.take_touch(edit self) -> Point? {
  tap = @unseen_press.take()
  if @is_pressed() { @hand?.at } else { tap }
}

// The moves since this was last asked, in order. The net alone doesn't say where their water goes.
pub fn Loom.take_moves(edit self) -> List<MadeMove> { replace(edit @unseen_moves, []) }

// The ends of the thread that's being drawn out, once it's too long to be a slip of the hand.
pub fn Loom.draft(self) -> (Point, Point)? {
  if @tool != :string { return none }
  (start, hand) = (try @drag?.start, try @hand)
  if hand.at.is_within(hand.reach, start) { return none }
  (snap_end(@net, start, hand.reach), snap_end(@net, hand.at, hand.reach))
}

// The knot that's held, and where a release would leave it. A slip of the hand leaves it be.
pub fn Loom.held_move(self) -> Move? {
  (start, from, hand) = (try @drag?.start, try @drag?.knot, try @hand)
  is_slip = hand.at.is_within(hand.reach, start)
  Move { from, to: if is_slip { from } else { snap_held(@net, from, hand.at, hand.reach) } }
}

pub fn Loom.press(edit self, hand: Hand) {
  @let_go()
  knot = if @tool == :move { @net.nearest_knot(hand.at, hand.reach) } else { none }
  @drag = Drag { start: hand.at, before: @net, knot }
  (@hand, @unseen_press) = (hand, hand.at)
  @track(hand)
}

// The hand has come to this place, pressed or not.
pub fn Loom.track(edit self, hand: Hand) {
  if @tool == :cut and @is_pressed() and @hand is some(last) {
    @net.cut(last.at, hand.at, hand.reach / 2)
  }

  @hand = hand
}

// Returns false if there was a thread to string or a knot to move, and the net had no room for it.
pub fn Loom.release(edit self) -> Bool {
  if @held_move() is some(move) and move.to != move.from { return @move_knot(move) }
  draft = @draft()
  @let_go()
  (from, to) = draft else return true
  var strung = @net
  if not strung.string(from, to) { return false }
  @change_to(strung)
  true
}

fn Loom.move_knot(edit self, move: Move) -> Bool {
  // One undo brings back exactly the net from before.
  claim @net == old @net or (result and @net_after_undo() == old @net)

  // A move that's refused never reaches the water.
  claim result or @unseen_moves == old @unseen_moves

  @let_go()
  made = move.make_on(@net) else return false
  if @change_to(made.after) { @unseen_moves.push(made) }
  true
}

// Puts up another net, as one step to undo. If that has the same pieces, in whatever order, this
// returns false and leaves Undo and Redo as they were.
fn Loom.change_to(edit self, take net: Net) -> ignorable Bool {
  proved require @drag is none
  claim result == not have_same_pieces(old net, old @net)
  claim if result {
    @net == old net and @net_after_undo() == old @net
  } else {
    identical(self, old self)
  }

  if net.is_same_as(@net) { return false }
  @history.record(replace(edit @net, net))
  true
}

spec fn Loom.net_after_undo(self) -> Net {
  var undone = self
  undone.undo()
  undone.net
}

// Ends a drag, without stringing its thread or moving its knot. Only a slash has changed the net by
// then.
pub fn Loom.let_go(edit self) {
  drag = @drag.take() else return
  if not drag.before.is_same_as(@net) { @history.record(drag.before) }
}

pub fn Loom.leave(edit self) {
  @let_go()
  @hand = none
}

pub fn Loom.choose(edit self, tool: Tool) {
  @let_go()
  @tool = tool
}

pub fn Loom.start_from(edit self, take net: Net) {
  @let_go()
  @change_to(net)
}

pub fn Loom.undo(edit self) {
  @let_go()
  @history.undo(edit @net)
}

pub fn Loom.redo(edit self) {
  @let_go()
  @history.redo(edit @net)
}
