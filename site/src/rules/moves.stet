// Moving a knot, a bend or a loose end, with the pieces that end there.
import ./thread { Point, Thread }

pub data Move { from: Point, to: Point }

// What a piece that ends at the knot becomes, before it's knotted to any that it meets. This is
// none for any other piece, and for one that's left with no length.
pub fn Move.stretch(self, piece: Thread) -> Thread? {
  if not piece.ends_at(@from) { return none }
  Thread.between(if piece.top == @from { piece.bottom } else { piece.top }, @to)
}
