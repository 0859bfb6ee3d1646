// A panel about the offering that's traced. It first asks the viewer to pour, and has a spread
// once that has landed.
import icons { Icon }
import ../colony/spread { Reach, Spread, curve_steps }
import ./stage { ask }

const curve_height = 30

// In a small window it takes the title's place, and starts folded. A large one never folds it.
pub view TracePanel(spread: Spread?, awaits_offering: Bool) {
  var is_unfolded = false

  <section
    class="panel trace"
    class.unfolded={@is_unfolded}
    aria-label="The offering you're tracing"
  >
    <header>
      if awaits_offering {
        <p class="prompt" role="status">"Pour a drip to trace: tap the meadow, or press D."</p>
      } else if spread is some(found) {
        <h2><span class="drop dye-{found.dye.name}"></span>"{found.dye.label} offering"</h2>
        <p class="summary">
          "{seconds(found.seconds)}, {found.reach.reached.with_commas()} reached"
        </p>
      } else {
        <p class="prompt" role="status">"Your offering is falling…"</p>
      }
      if spread is not none {
        <button
          class="ghost icon small fold"
          aria-label="Details"
          aria-expanded={@is_unfolded}
          on.click={@is_unfolded = not @is_unfolded}
        >
          <Icon name={icons.chevron_down}/>
        </button>
        <button class="ghost icon small" aria-label="Stop tracing" on.click={ask(:end_trace)}>
          <Icon name={icons.x}/>
        </button>
      }
    </header>
    if spread is some(found) { <Details found={found}/> }
  </section>
}

view Details(found: Spread) {
  <div class="details">
    <dl class="whereabouts" aria-label="Marked drops">
      <Row label="In puddles" value={found.drops.in_puddles.with_commas()}/>
      <Row label="In ants" value={found.drops.in_ants.with_commas()}/>
      <Row label="In jars" value={found.drops.in_jars.with_commas()}/>
      <Row label="Digested" value={found.drops.digested.with_commas()}/>
    </dl>
    <div class="reach dye-{found.dye.name}">
      <p><b>{out_of(found.reach)}</b>" ants reached"</p>
      <svg
        viewBox="0 0 {curve_steps} {curve_height}"
        preserveAspectRatio="none"
        role="img"
        aria-label="Ants reached since it landed"
      >
        <polyline points={points(found.curve, found.reach.out_of)}/>
      </svg>
    </div>
    <dl class="milestones" aria-label="Times">
      <Row label="Since landing" value={seconds(found.seconds)}/>
      <Row label="First jar" value={milestone(found.first_jar)}/>
      <Row label="First larva" value={milestone(found.first_larva)}/>
      <Row label="The queen" value={milestone(found.first_queen)}/>
    </dl>
  </div>
}

view Row(label: Str, value: Str) { <div><dt>{label}</dt><dd>{value}</dd></div> }

pub fn out_of(reach: Reach) -> Text {
  "{reach.reached.with_commas()} of {reach.out_of.with_commas()}"
}

fn seconds(count: Int) -> Text { "{count.with_commas()} s" }

fn milestone(after: Int?) -> Text { after.map(count => "at {seconds(count)}") else "not yet" }

// The top edge is all of the ants.
fn points(curve: [Int], ants: Int) -> Text {
  List
    .filled_by(curve.size, k => {
      "{k},{(curve_height * (1 - F64(curve[k]) / F64(ants))).to_fixed(1)}"
    })
    .join(" ")
}

expect points([0, 50, 200], 200) == "0,30.0 1,22.5 2,0.0"
expect milestone(none) == "not yet" and milestone(0) == "at 0 s"
