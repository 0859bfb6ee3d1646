// A chart of the traffic beside the hunger, to show the one following the other.
import ./history { History, seconds_kept }

const height = 40

pub view Pulse(history: History) {
  latest = history.samples.last() else return
  (traffic, hunger) = (history.traffic(), history.hunger())

  <section class="panel pulse" aria-label="Traffic and hunger">
    <p>
      <span class="traffic"><b>"{latest.foragers_out}"</b>" foraging"</span>
      <span class="hunger"><b>{latest.hungry.with_commas()}</b>" hungry"</span>
    </p>
    <svg
      viewBox="0 0 {seconds_kept} {height}"
      preserveAspectRatio="none"
      role="img"
      aria-label="Both counts over the last four minutes"
    >
      <polygon
        class="hunger"
        points="{seconds_kept + 1 - hunger.size},{height} {points(hunger, 400)} {seconds_kept},{height}"
      />
      <polyline class="traffic" points={points(traffic, 42)}/>
    </svg>
  </section>
}

// The latest value is at the right edge. The top edge is `usual_most`, unless a value is higher.
fn points(values: [F64], usual_most: F64) -> Text {
  most = max(values.max() else 0, usual_most)
  List
    .filled_by(values.size, k => {
      "{seconds_kept + 1 - values.size + k},{(height * (1 - values[k] / most)).to_fixed(1)}"
    })
    .join(" ")
}

expect points([0.0, 5.0], 10) == "239,40.0 240,20.0"
expect points([20.0, 5.0], 10) == "239,0.0 240,30.0"
