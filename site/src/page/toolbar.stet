// The controls along the bottom of the window.
import icons { Icon }
import ../rules/drops { Dye }
import ./commands { Action, run }
import ./report { Report }
import ./stage { ask }

pub view Toolbar(report: Report) {
  <div class="toolbar panel" role="group" aria-label="Controls">
    <Syrups chosen={report.dye} is_refilling={report.is_refilling}/>
    <div class="cluster">
      <button class="primary" disabled={not report.has_sealed_chamber} on.click={ask(:add_crowd)}>
        <Icon name={icons.users}/>
        "Add a crowd"
      </button>
      <button on.click={ask(:follow_drop)}><Icon name={icons.locate_fixed}/>"Follow a drop"</button>
      <button
        aria-label="Trace an offering"
        aria-pressed={report.awaits_offering}
        on.click={ask(:trace_next)}
      >
        <Icon name={icons.sparkles}/>
        <span>"Trace"<span class="long-label">" an offering"</span></span>
      </button>
    </div>
    <div class="cluster">
      <Tool
        label="Take back my last drip"
        action={:ask(:take_back)}
        is_disabled={not report.can_take_back}
      >
        <Icon name={icons.undo_2}/>
      </Tool>
      <Tool label="Pause" action={:ask(:toggle(:paused))} is_on={report.pace == :paused}>
        <Icon name={icons.pause}/>
      </Tool>
      <Tool label="Speed up" action={:ask(:toggle(:fast))} is_on={report.pace == :fast}>
        <Icon name={icons.fast_forward}/>
      </Tool>
      <Tool label="Count every drop" action={:show(:accounts)}><Icon name={icons.scale}/></Tool>
      <Tool label="How it works" action={:show(:help)}><Icon name={icons.info}/></Tool>
    </div>
  </div>
}

view Syrups(chosen: Dye, is_refilling: Bool) {
  <div class="cluster" role="group" aria-label="Syrup">
    for dye in Dye.all {
      <button
        class="ghost"
        aria-label="{dye.label} syrup"
        aria-pressed={chosen == dye}
        on.click={ask(:choose(dye))}
      >
        <span class="drop dye-{dye.name}"></span>
        <span class="dye-label">{dye.label}</span>
      </button>
    }
    <label class="refill" data-tip="Put out more syrup whenever it runs low">
      <input
        type="checkbox"
        role="switch"
        checked={is_refilling}
        on.change={ask(:refill(checked))}
      />
      "Refill"
    </label>
  </div>
}

view Tool(
  label: Str,
  action: Action,
  children: view(),
  is_on: Bool? = none,
  is_disabled: Bool = false,
) {
  <button
    class="ghost icon"
    aria-label={label}
    data-tip={label}
    aria-pressed={is_on}
    disabled={is_disabled}
    on.click={run(action)}
  >
    children()
  </button>
}
