// A trial of a net, which keeps count of where its water comes down.
import ./collector { Collector, Splash }
import ./jars
import ./thread { Point }

pub const steps = 3600

// `leaks` has the droplets that missed, by the place where they last let go of the net.
pub type Trial {
  pub readonly steps_left: Int = steps,
  pub readonly harvest: Int = 0,
  pub readonly turned_away: Int = 0,
  pub readonly missed: Int = 0,
  pub readonly leaks: Map<Point, Int> = Map(),
}
  claim @missed == @leaks.values().sum()

pub fn Trial.new() -> Trial { Trial {} }

pub spec fn Trial.landed(self) -> Int { @harvest + @turned_away + @missed }

spec fn missed_in(splash: Splash) -> Int {
  if jars.under(splash.x) is none { splash.size - splash.kept } else { 0 }
}

// Counts a step, in which these drops came down.
pub fn Trial.record(edit self, splashes: [Splash]) {
  claim @steps_left == old @steps_left - 1
  claim @landed() == old @landed() + splashes.sum(splash => splash.size)
  claim @harvest == old @harvest + splashes.sum(splash => splash.kept)
  claim @missed == old @missed + splashes.sum(missed_in)

  @steps_left -= 1
  for splash in splashes { @count(splash) }
}

fn Trial.count(edit self, splash: Splash) {
  @harvest += splash.kept
  lost = splash.size - splash.kept
  if jars.under(splash.x) is none {
    @missed += lost
    @leaks.get_or_insert(Point { x: splash.x, y: splash.from_y }, 0) += lost
  } else {
    @turned_away += lost
  }
}

// The result of a trial that has finished.
pub type Outcome {
  pub readonly caught: Int,
  pub readonly harvest: Int,
  pub readonly turned_away: Int,
  pub readonly missed: Int,
  pub readonly on_threads: Int,
  pub readonly falling: Int,
  pub readonly leaks: Map<Point, Int>,
}
  claim @caught == @harvest + @turned_away + @missed + @on_threads + @falling
  claim @missed == @leaks.values().sum()

pub fn Trial.outcome(self, collector: Collector) -> Outcome {
  proved require @landed() == collector.landed()
  claim result.caught == collector.caught
  claim result.harvest == @harvest and result.leaks == @leaks
  claim result.turned_away == @turned_away and result.on_threads == collector.beads.water()

  ledger = collector.ledger()
  Outcome {
    caught: ledger.caught,
    harvest: @harvest,
    turned_away: @turned_away,
    missed: @missed,
    on_threads: ledger.on_threads,
    falling: ledger.falling,
    leaks: @leaks,
  }
}

pub data Leak { at: Point, droplets: Int }

// Leaks that are no farther apart than this would hide each other's marks. It's 1.5 cm.
const leak_reach = 750

// The places to mark. Heavy drops seldom let go at the very same point, so each leak is counted
// with a larger one if there's one within reach.
pub fn Outcome.places(self) -> List<Leak> {
  claim result.sum(place => place.droplets) == @missed
  claim every place in result { @leaks.has(place.at) }

  var places = List<Leak>()
  for leak in @leaks.map((at, droplets) => Leak { at, droplets }).sorted_by(it => -it.droplets) {
    match places.find_where(place => place.at.is_within(leak_reach, leak.at)) {
      some(index) => places[index].droplets += leak.droplets
      none => places.push(leak)
    }
  }

  places
}
