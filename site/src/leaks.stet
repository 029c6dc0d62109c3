// The marks where the last trial lost its water. They're part of the page, like the jars' labels,
// so they're as plain at night as by day.
import ./stage { frame_size, spans }
import ./trials

pub view LeakMarks() {
  <svg class="leaks" viewBox="0 0 {frame_size.x} {frame_size.y}" aria-hidden="true">
    for index, leak in trials.leaks key index {
      // A bolder mark is larger and more solid. The scale is the same for every net.
      lost = F64(leak.droplets)
      <circle
        cx={spans(leak.at.x)}
        cy={spans(leak.at.y)}
        r={0.125 * lost.pow(0.4)}
        fill-opacity={0.45 + 0.5 * lost / (lost + 400)}
      />
    }
  </svg>
}

pub view LeakKey() {
  if not trials.leaks.is_empty() {
    <p class="leak-key">"Missed drops let go here. Bolder marks lost more."</p>
  }
}
