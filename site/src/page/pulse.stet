// A chart of the traffic beside the hunger, to show the one following the other.
import ./history { History, seconds_kept }

const height = 40

// `arrivals` has how many seconds ago each crowd came.
pub view Pulse(history: History, arrivals: List<Int>) {
  latest = history.samples.last() else return
  (traffic, hunger) = (history.traffic(), history.hunger())
  (most_traffic, most_hunger) = (top_of_scale(traffic, 20), top_of_scale(hunger, 200))

  <section class="panel pulse" aria-label="Traffic and hunger">
    <p>
      <span class="traffic"><b>"{latest.foragers_out}"</b>" foraging"</span>
      <span class="hunger"><b>{latest.hungry.with_commas()}</b>" hungry"</span>
    </p>
    <Scale class="scale traffic" top={most_traffic}/>
    <svg
      viewBox="0 0 {seconds_kept} {height}"
      preserveAspectRatio="none"
      role="img"
      aria-label="Both counts over the last four minutes, in which {arrivals.size.with_noun("crowd", "crowds")} arrived"
    >
      for x in 0..=seconds_kept by 60 { <path class="grid" d="M{x},0 V{height + 3}"/> }
      for y in 0..=height by height / 2 { <path class="grid" d="M0,{y} H{seconds_kept}"/> }
      <polygon
        class="hunger"
        points="{seconds_kept + 1 - hunger.size},{height} {points(hunger, most_hunger)} {seconds_kept},{height}"
      />
      <polyline class="traffic" points={points(traffic, most_traffic)}/>
      for k, ago in arrivals key k {
        <path class="arrival" d="M{seconds_kept - ago},{height} V0 l-4,-4 h8 l-4,4"/>
      }
    </svg>
    <Scale class="scale hunger" top={most_hunger}/>
    <div class="times" aria-hidden="true">
      for minutes in reverse 0..=seconds_kept / 60 {
        <span>
          {if minutes == 0 { "now" } else { "−{minutes}m" }}
        </span>
      }
    </div>
  </section>
}

view Scale(top: Int, ...div) {
  <div aria-hidden="true" ...>
    <span>{top.with_commas()}</span>
    <span>{(top / 2).with_commas()}</span>
    <span>"0"</span>
  </div>
}

// It's two steps, or as many more as the highest value needs.
fn top_of_scale(values: [F64], step: Int) -> Int {
  max((values.max() else 0).ceil().to_int_clamped().ceil_div(step), 2) * step
}

expect top_of_scale([], 20) == 40 and top_of_scale([3.0, 40.0], 20) == 40
expect top_of_scale([40.1, 3.0], 20) == 60

// The latest value is at the right edge.
fn points(values: [F64], top: Int) -> Text {
  List
    .filled_by(values.size, k => {
      "{seconds_kept + 1 - values.size + k},{(height * (1 - values[k] / F64(top))).to_fixed(1)}"
    })
    .join(" ")
}

expect points([0.0, 5.0], 10) == "239,40.0 240,20.0"
expect points([20.0, 5.0], 20) == "239,0.0 240,30.0"
