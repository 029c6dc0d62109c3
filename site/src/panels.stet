// The result of a trial and the board, which lie over the picture until they're closed.
import icons { Icon }
import ./leaks { LeakKey }
import ./readout { Figure }
import ./rules/net
import ./trials { Finish }

pub view Panels() {
  <div class="panels">
    if trials.shown_result is some(finish) { <TrialResult finish={finish}/> }
  </div>
}

view Panel(title: Str, close_label: Str, on.close, children: view(), ...section) {
  <section ...>
    <header>
      <h2>{title}</h2>
      <button class="ghost icon small" aria-label={close_label} on.click={on.close()}>
        <Icon name={icons.x}/>
      </button>
    </header>
    children()
  </section>
}

fn in_meters(length: Int) -> Text { "{(F64(length) / net.meter).to_fixed(2)} m" }

view TrialResult(finish: Finish) {
  outcome = finish.outcome
  entry = trials.board.entries[finish.entry]
  place = trials.board.place_of(finish.entry, trials.measure)

  <Panel
    class="result"
    aria-label="Result"
    title="Result: {entry.name}"
    close_label="Close the result"
    on.close={trials.close_result()}
  >
    <div class="figures">
      <dl class="parts">
        <Figure label="harvest" value={outcome.harvest.with_commas()}/>
        <Figure label="turned away" value={outcome.turned_away.with_commas()}/>
        <Figure label="missed" value={outcome.missed.with_commas()}/>
        <Figure label="on threads" value={outcome.on_threads.with_commas()}/>
        <Figure label="falling" value={outcome.falling.with_commas()}/>
        <Figure label="caught" value={outcome.caught.with_commas()}/>
      </dl>
      <dl class="standing">
        <Figure label="of thread" value={in_meters(entry.length)}/>
        <Figure label="harvest per meter" value={entry.per_meter.with_commas()}/>
        <Figure
          label="by {trials.measure.label}"
          value="No. {place} of {trials.board.entries.size}"
        />
      </dl>
    </div>
    <LeakKey/>
  </Panel>
}
