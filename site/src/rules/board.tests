import ./helpers { line, net_of }

// Upright threads of a meter each. Nets with different marks are different nets.
fn meters_of_net(meters: Int, mark: Int) -> Net {
  net_of(List.filled_by(meters, k => line(k + mark, 0, k + mark, 50)))
}

fn Board.names(self, measure: Measure) -> List<Text> {
  @best(measure).map(index => @entries[index].name)
}

test "the harvest per meter is from the exact length, to the nearest droplet, with halves up" {
  expect per_meter(942, 62_000) == 760 and per_meter(0, 62_000) == 0
  expect per_meter(1001, 100_000) == 501 and per_meter(1001, 100_001) == 500
  expect per_meter(999, 100_000) == 500
}

test "a tie goes to the shorter net and then the earlier, and only the best eight are shown" {
  var board = Board()
  for mark, (name, harvest, meters) in [
    ("A", 10_000, 40), ("B", 10_000, 20), ("C", 1001, 2), ("D", 10_000, 20),
  ] {
    expect board.enter(meters_of_net(meters, mark), harvest, name) == mark
  }

  expect board.names(:harvest) == ["B", "D", "A", "C"]
  expect board.names(:per_meter) == ["C", "B", "D", "A"]
  expect board.best(:per_meter).map(index => board.entries[index].per_meter) == [501, 500, 500, 250]

  for k, name in ["E", "F", "G", "H", "I"] {
    _ = board.enter(meters_of_net(80, k), 11_000 + 2000 * k, name)
  }

  expect board.names(:harvest) == ["I", "H", "G", "F", "E", "B", "D", "A"]
  expect board.names(:per_meter) == ["C", "B", "D", "A", "I", "H", "G", "F"]
  expect board.place_of(2, :harvest) == 9 and board.place_of(2, :per_meter) == 1
}

test "a tie is in the figure that's shown, though one net had a little more before rounding" {
  var board = Board()
  _ = board.enter(meters_of_net(10, 0), 5004, "longer")
  _ = board.enter(meters_of_net(5, 0), 2498, "shorter")
  expect board.names(:per_meter) == ["shorter", "longer"]
}

test "a net is kept once, and designs are numbered as they first finish" {
  (left, right) = (line(12, 0, 12, 62), line(36, 0, 36, 62))
  var board = Board()
  expect board.best(:harvest).is_empty()
  expect board.enter(net_of([left, right]), 20, none) == 0
  expect board.enter(net_of([left]), 30, "Harp") == 1
  expect board.enter(net_of([right, left]), 20, none) == 0
  expect board.enter(net_of([right]), 40, none) == 2
  expect board.names(:harvest) == ["Design 2", "Harp", "Design 1"]
}

// Small numbers make for many ties.
type Small = Int where 1 <= it <= 4
type Finishes = List<(Small, Small)> where it.size <= 20

test "a net's place is one more than the number of nets that beat it" (
  finishes: Finishes,
  measure: Measure,
) {
  var board = Board()
  for mark, (harvest, meters) in finishes {
    _ = board.enter(meters_of_net(meters, mark), harvest, none)
  }

  figures = finishes.map(((harvest, meters)) => match measure {
    :harvest => F64(harvest)
    :per_meter => (F64(harvest) / F64(meters) + 0.5).floor()
  })

  for index, (_, meters) in finishes {
    var place = 1
    for other, (_, other_meters) in finishes {
      wins_tie = other_meters < meters or (other_meters == meters and other < index)
      if figures[other] > figures[index] or (figures[other] == figures[index] and wins_tie) {
        place += 1
      }
    }

    expect board.place_of(index, measure) == place
    expect board.best(measure).find(index) == if place <= 8 { place - 1 } else { none }
  }
}
