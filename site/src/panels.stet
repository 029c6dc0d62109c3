// The result of a trial and the board, which lie over the picture until they're closed.
import fields
import icons { Icon }
import extra/data_table
import widgets/tabs
import ./controls
import ./leaks { LeakKey }
import ./readout { Figure }
import ./rules/board { Measure }
import ./rules/frame
import ./rules/net { Net }
import ./trials { Finish }

pub view Panels() {
  <div class="panels">
    if trials.shown_result is some(finish) { <TrialResult finish={finish}/> }
    if trials.shows_board { <BestNets/> }
  </div>
}

view Panel(title: Str, close_label: Str, on.close, children: view(), ...section) {
  <section ...>
    <header>
      <h2>{title}</h2>
      <button class="ghost icon small" aria-label={close_label} on.click={on.close()}>
        <Icon name={icons.x}/>
      </button>
    </header>
    children()
  </section>
}

fn in_meters(length: Int) -> Text { "{(F64(length) / frame.meter).to_fixed(2)} m" }

view TrialResult(finish: Finish) {
  outcome = finish.outcome
  entry = trials.board.entries[finish.entry]
  place = trials.board.place_of(finish.entry, trials.measure)

  <Panel
    class="result"
    aria-label="Result"
    title="Result: {entry.name}"
    close_label="Close the result"
    on.close={trials.close_result()}
  >
    <div class="figures">
      <dl class="parts">
        <Figure label="harvest" value={outcome.harvest.with_commas()}/>
        <Figure label="turned away" value={outcome.turned_away.with_commas()}/>
        <Figure label="missed" value={outcome.missed.with_commas()}/>
        <Figure label="on threads" value={outcome.on_threads.with_commas()}/>
        <Figure label="falling" value={outcome.falling.with_commas()}/>
        <Figure label="caught" value={outcome.caught.with_commas()}/>
      </dl>
      <dl class="standing">
        <Figure label="of thread" value={in_meters(entry.length)}/>
        <Figure label="harvest per meter" value={entry.per_meter.with_commas()}/>
        <Figure
          label="by {trials.measure.label}"
          value="No. {place} of {trials.board.entries.size}"
        />
      </dl>
    </div>
    <LeakKey/>
  </Panel>
}

// ## The board

data Row { entry: Int, place: Int, name: Text, length: Text, harvest: Int, per_meter: Int }
Row is fields.Fields

fn rows() -> List<Row> {
  best = trials.board.best(trials.measure)
  List.filled_by(best.size, k => {
    entry = trials.board.entries[best[k]]
    Row {
      entry: best[k],
      place: k + 1,
      name: entry.name,
      length: in_meters(entry.length),
      harvest: entry.harvest,
      per_meter: entry.per_meter,
    }
  })
}

view BestNets() {
  // The board's own rules put the rows in order, so the table doesn't sort them.
  live columns = [
    data_table.column("name", "Net", sortable: false),
    data_table.column("length", "Length", sortable: false, numeric: true),
    data_table.column("harvest", "Harvest", sortable: false, numeric: true),
    data_table.column("per_meter", "Per meter", sortable: false, numeric: true),
  ]
  live table = data_table.table(rows(), row => "{row.entry}", @columns)

  <Panel
    id="board"
    class="board"
    tabindex="-1"
    aria-label="Best nets"
    title="Best nets"
    close_label="Close the board"
    on.close={trials.toggle_board()}
  >
    <tabs.Tabs
      id="measure"
      aria-label="Ranking"
      items={Measure.all}
      selected={trials.measure}
      on.select={trials.rank_by(value)}
    >
      view label(measure) { "By {measure.label}" }
    </tabs.Tabs>
    <tabs.Panel id="measure">
      <data_table.Table
        table={@table}
        label="Best nets by {trials.measure.label}"
        empty="No net has finished a trial yet."
        cards={false}
      >
        view cell(row, field) {
          match field {
            "name" => <NetButton row={row}/>
            "length" => "{row.length}"
            "harvest" => "{row.harvest.with_commas()}"
            else => "{row.per_meter.with_commas()}"
          }
        }
      </data_table.Table>
    </tabs.Panel>
  </Panel>
}

view NetButton(row: Row) {
  live woven = trials.board.entries[row.entry].net

  <button
    class="plain row-link"
    aria-label="Put back {row.name}"
    disabled={trials.is_running}
    on.click={controls.start_from(@woven)}
  >
    <small>"{row.place}"</small>
    <svg viewBox="0 0 {frame.width} {frame.height}" aria-hidden="true">
      <path d={outline(@woven)}/>
    </svg>
    <span>{row.name}</span>
  </button>
}

fn outline(woven: Net) -> Text {
  woven.threads.map(it => "M{it.top.x} {it.top.y}L{it.bottom.x} {it.bottom.y}").join("")
}
