// The figures that are shown over the picture.
import ./layout
import ./rules/collector { Ledger }
import ./rules/frame
import ./rules/net
import ./stage
import ./world { World }

data JarReading { water: Int, rate: F64 }

var ledger = Ledger {}
var jar_readings: List<JarReading> = []
var percent_on_target: Int? = none
var meters_used = 0.0

pub fn update(world: World) {
  row = world.collector.jars
  @ledger = world.collector.ledger()
  @jar_readings = List.filled_by(row.size, index => JarReading {
    water: row[index].water,
    rate: world.gauge.rates[index],
  })

  @percent_on_target = world.gauge.percent_on_target()
  @meters_used = F64(world.collector.net.length()) / frame.meter
}

pub view Account() {
  <dl class="account" aria-label="Droplets">
    <Figure label="caught" value={@ledger.caught.with_commas()}/>
    <Figure label="on threads" value={@ledger.on_threads.with_commas()}/>
    <Figure label="falling" value={@ledger.falling.with_commas()}/>
    <Figure label="in jars" value={@ledger.in_jars.with_commas()}/>
    <Figure label="spilled" value={@ledger.spilled.with_commas()}/>
  </dl>
}

pub view Score() {
  <dl class="score">
    <Figure
      label="on target"
      value={if @percent_on_target is some(percent) { "{percent}%" } else { "–" }}
    />
    <Figure label="of {net.spool / frame.meter} m of thread" value="{@meters_used.to_fixed(1)} m"/>
  </dl>
}

pub view Figure(label: Str, value: Str) {
  <div><dt>{label}</dt><dd>{value}</dd></div>
}

// From one jar to the next, a rate such as "+123 a second" needs this many pixels to stand clear of
// its neighbors.
const room_for_long_rate = 78

pub view JarLabels() {
  live room = layout.viewport.in_pixels(stage.jar_spacing)
  live unit = if @room < room_for_long_rate { "/s" } else { " a second" }

  <ol class="jars" aria-label="Droplets in each jar">
    for index, jar in @jar_readings key index {
      <li><b>{jar.water.with_commas()}</b><small>"+{jar.rate.to_fixed(0)}{@unit}"</small></li>
    }
  </ol>
}
