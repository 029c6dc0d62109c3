// Finds things by their place, with no need to look at any that are far away. The frame is divided
// into square cells, and each lists the numbers of the things that are in it.
import ./frame
import ./thread { Point }

const cell_size = 2048
const columns = frame.width / cell_size + 1
const rows = frame.height / cell_size + 1

pub data Area { left: Int, right: Int, top: Int, bottom: Int }

// Holds all that's within this reach of the straight way between two points.
pub fn Area.around(from: Point, to: Point, reach: Int) -> Area {
  Area {
    left: min(from.x, to.x) - reach,
    right: max(from.x, to.x) + reach,
    top: min(from.y, to.y) - reach,
    bottom: max(from.y, to.y) + reach,
  }
}

pub spec fn Area.has(self, point: Point) -> Bool {
  @left <= point.x <= @right and @top <= point.y <= @bottom
}

// The cells at the edges also stand for all that's beyond them.
fn column_of(x: Int) -> Int { x.clamp(0, frame.width) / cell_size }
fn row_of(y: Int) -> Int { y.clamp(0, frame.height) / cell_size }

pub type Grid { cells: List<List<List<Int>>> }
  claim @cells.size == columns and every column in @cells { column.size == rows }

pub fn Grid.new() -> Grid {
  Grid { cells: List.filled(columns, List.filled(rows, List<Int>())) }
}

pub spec fn Grid.lists(self, number: Int, point: Point) -> Bool {
  opaque

  @cells[column_of(point.x)][row_of(point.y)].has(number)
}

pub fn Grid.add(edit self, number: Int, point: Point) {
  claim @lists(number, point)
  claim every other: Int {
    every place: Point {
      if old @lists(other, place) { @lists(other, place) }
    }
  }

  @cells[column_of(point.x)][row_of(point.y)].push(number)
}

pub fn Grid.remove(edit self, number: Int, point: Point) {
  claim every other: Int {
    every place: Point {
      if other != number and old @lists(other, place) { @lists(other, place) }
    }
  }

  @cells[column_of(point.x)][row_of(point.y)].retain(other => other != number)
}

// One that's wanted, if there's any in the area. It may also find one that's just outside.
pub fn Grid.find(self, area: Area, is_wanted: pure fn(Int) -> Bool) -> Int? {
  claim if result is some(number) { is_wanted(number) }
  claim if result is none {
    every number: Int {
      every point: Point {
        if area.has(point) and @lists(number, point) { not is_wanted(number) }
      }
    }
  }

  (left, top) = (column_of(area.left), row_of(area.top))
  (right, bottom) = (column_of(area.right) + 1, row_of(area.bottom) + 1)
  for column in left..right {
    invariant every c in left..column {
      every r in top..bottom {
        every number in @cells[c][r] { not is_wanted(number) }
      }
    }

    for row in top..bottom {
      invariant every r in top..row {
        every number in @cells[column][r] { not is_wanted(number) }
      }

      if @cells[column][row].first_where(is_wanted) is some(number) { return number }
    }
  }

  none
}
