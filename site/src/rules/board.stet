// The nets that have finished a trial, and how they rank.
import ./frame { meter }
import ./net { Net, have_same_pieces }

// The board shows this many of the best.
const rows = 8

pub table Measure | label: Str {
  harvest         | "harvest"
  per_meter       | "harvest per meter"
}

// To the nearest whole droplet, with halves rounded up.
fn per_meter(harvest: Int, length: Int) -> Int {
  require harvest >= 0 and length > 0
  claim (2 * result - 1) * length <= 2 * harvest * meter < (2 * result + 1) * length

  (2 * harvest * meter + length) / (2 * length)
}

pub type Entry {
  pub readonly name: Text,
  pub readonly net: Net,
  pub readonly length: Int,
  pub readonly harvest: Int,
  pub readonly per_meter: Int,
}
  claim @length == @net.length() and @per_meter == per_meter(@harvest, @length)

fn Entry.figure(self, measure: Measure) -> Int {
  match measure {
    :harvest => @harvest
    :per_meter => @per_meter
  }
}

// The entries are in the order that they first finished, and each is known by its index. `designs`
// counts those that had no name of their own.
pub type Board { pub readonly entries: List<Entry> = [], designs: Int = 0 }
  claim every i, a in @entries {
    every j, b in @entries { i == j or not have_same_pieces(a.net, b.net) }
  }

pub fn Board.new() -> Board { Board {} }

// Adds a net, unless the same one is here already, and returns the index of its entry.
pub fn Board.enter(edit self, net: Net, harvest: Int, own_name: Str?) -> Int {
  claim 0 <= result < @entries.size and have_same_pieces(@entries[result].net, net)
  claim if any entry in old @entries { have_same_pieces(entry.net, net) } {
    identical(self, old self)
  } else {
    @entries == old @entries + [@entries[result]] and @entries[result].harvest == harvest
  }

  if @entries.find_where(entry => entry.net.is_same_as(net)) is some(index) { return index }
  if own_name is none { @designs += 1 }
  length = net.length()
  @entries.push(Entry {
    name: own_name else "Design {@designs}",
    net,
    length,
    harvest,
    per_meter: per_meter(harvest, length),
  })

  @entries.size - 1
}

// A tie in the figure goes to the shorter net, and then to the one that was tried first.
spec fn Board.beats(self, first: Int, second: Int, measure: Measure) -> Bool {
  (a, b) = (@entries[first], @entries[second])
  lead = if measure == :harvest { a.harvest - b.harvest } else { a.per_meter - b.per_meter }
  lead > 0 or (lead == 0 and (a.length < b.length or (a.length == b.length and first < second)))
}

// The index of every entry, from the best to the worst.
fn Board.ranking(self, measure: Measure) -> List<Int> {
  claim result.size == @entries.size and every index in result { 0 <= index < @entries.size }
  claim every index in 0..@entries.size { result.has(index) }
  claim every later in 0..result.size {
    every earlier in 0..later { @beats(result[earlier], result[later], measure) }
  }

  List
    .filled_by(@entries.size, index => index)
    .sorted_by(index => (-@entries[index].figure(measure), @entries[index].length, index))
}

// The indexes of the entries that the board shows, from the top down.
pub fn Board.best(self, measure: Measure) -> List<Int> {
  claim result.size == min(@entries.size, 8)
    and every index in result { 0 <= index < @entries.size }
  claim every later in 0..result.size {
    every earlier in 0..later { @beats(result[earlier], result[later], measure) }
  }

  // No net is left off in favor of a worse one.
  claim every other in 0..@entries.size {
    result.has(other) or every shown in result { @beats(shown, other, measure) }
  }

  var ranked = @ranking(measure)
  ranked.truncate(rows)
  ranked
}

// The best is in place 1.
pub fn Board.place_of(self, index: Int, measure: Measure) -> Int {
  require 0 <= index < @entries.size

  1 + (@ranking(measure).find(index) else panic("every entry is ranked"))
}
